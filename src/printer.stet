// Sends pages on their way to paper.
import error
import exec
import io
import system

// Sends one page to a program such as lp, or to standard output if there's none. After a failure,
// any part of the page may still come out.
pub fn send(program: Setting?, page: Str) {
  claim if succeeds {
    if program is none {
      io.write_stdout(page.bytes) returned _
    } else {
      last exec.run(input: sent) returned ran and sent == page.bytes and ran.status is :exited(0)
    }
  }

  some(command) = program else return io.write_stdout(page)

  // In a tree, whatever the program starts dies with this process, so it can't go on to print a
  // sheet that staff have since discarded.
  options = exec.Start {
    output: :inherit,
    error: :inherit,
    group: :tree(0s),
    input_permit: exec.any_input(),
  }

  match exec.run("{command}", options, input: page).status {
    :exited(0) => {}
    :exited(code) => fail error.other("{command} exited with {code}")
    else => fail error.other("{command} was killed")
  }
}
