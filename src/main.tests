// These tests run the real main on a simulated machine.
import server/scenarios
import ./shop { Shop }

with scenarios

test "through a week of lists, dead prints and reports, the register follows the real paper" (
  seed: u64,
) {
  set_time_limit(120s)
  scenarios.run(main, autostart: false, () => {
    var shop = Shop.open(seed)
    for _ in 0..6 { shop.work_a_day() }
    shop.catch_up()
  })
}
