// State files, in base64, from older builds. They were made from the lists in helpers.tests.

// From the last build that didn't record what a confirmation replaced, after `init catalog`.
pub const just_started = """
  hPYJWXZLfcWqZkN0ZWGGGQV3EqhcDXIxe66PAMFjSIJkHOQ3AAEZ9AGD3zBuTir6SUdyZWVuIHRlYRn0AYNYA0kFou
  sBAgFDdGVhoQPhLsGNauEBAIUZBTF7xZV7zbP3AEN0ZWGCZBzkNwAB4IPfMG5OKvpJR3JlZW4gdGVhGfQBg1gDSQWi
  6wECAUNqYW2GGQV3EqhcDXIxe66PAMFjSIJkHOQ3AAIZLAGD3zBuTir6SFBsdW0gamFtGSwBg1gDSQWi6wQBAkNqYW
  2hA+EuwY1q4QEAhRkFMXvFlXvNs/cAQ2phbYJkHOQ3AALgg98wbk4q+khQbHVtIGphbRksAYNYA0kFousEAQJDb2F0
  hhkFdxKoXA1yMXuujwDBY0iCZBzkNwADGMiD3zBuTir6SE9hdCBtaWxrGMiDWANJBaLrAQEDQ29hdKED4S7BjWrhAQ
  CFGQUxe8WVe82z9wBDb2F0gmQc5DcAA+CD3zBuTir6SE9hdCBtaWxrGMiDWANJBaLrAQEDYOABhOp8/A==
  """

// After `change monday`, `print` and `confirm 1-02L` too.
pub const jam_confirmed = """
  hPYJWXZLfcWqZkN0ZWGGGQV3EqhcDXIxe66PAcJFnYJkHOQ3AgHgGZABg98wbk4q+klHcmVlbiB0ZWEZkAGDWANJBa
  LrAQIBQ3RlYaID4S7BjWrhAQCFGQUxe8WVe82z9wBDdGVhgmQc5DcAAeCD3zBuTir6SUdyZWVuIHRlYRn0AYNYA0kF
  ousBAgHgAIUZBTF7xZV7zbP3AUN0ZWGCZBzkNwIB4IPfMG5OKvpJR3JlZW4gdGVhGZABg1gDSQWi6wECAUNqYW2GGQ
  V3EqhcDXIxe66PAcFjSIJkHOQ3AQIZXgGD3zBuTir6SFBsdW0gamFtGV4Bg1gDSQWi6wQBAkNqYW2hA+EuwY1q4QMA
  hRkFMXvFlXvNs/cBQ2phbYJkHOQ3AQLgg98wbk4q+khQbHVtIGphbRleAYNYA0kFousEAQJDb2F0hhkFdxKoXA1yMX
  uujwHCRZ2CZBzkNwEB4Bi0g98wbk4q+khPYXQgbWlsaxi0g1gDSQWi6wEBA0NvYXSiA+EuwY1q4QEAhRkFMXvFlXvN
  s/cAQ29hdIJkHOQ3AAPgg98wbk4q+khPYXQgbWlsaxjIg1gDSQWi6wEBA+AAhRkFMXvFlXvNs/cBQ29hdIJkHOQ3AQ
  Hgg98wbk4q+khPYXQgbWlsaxi0g1gDSQWi6wEBA2DgA74PSGU=
  """

// From the last build in which an item had one place, after `init catalog`, `change monday`,
// `print`, `confirm S1J` and a list that moves oat milk to aisle 3, bay 1, shelf 1.
pub const oat_moved = """
  hPYJWXZLfcWqZkN0ZWGHGQV3EqhcDXIxe66PHaABwkWdgmQc5DcCAeAZkAGD3zBuTir6SUdyZWVuIHRlYRmQAYNYA0
  kFousBAgFDdGVhogUAAOEuBmHBjWrhAgHgAIUZBTF7xZV7zbP3AEN0ZWGCZBzkNwAB4IPfMG5OKvpJR3JlZW4gdGVh
  GfQBg1gDSQWi6wECAQLg4ACFGQUxe8WVe82z9wFDdGVhgmQc5DcCAeCD3zBuTir6SUdyZWVuIHRlYRmQAYNYA0kFou
  sBAgFgQ2phbYcZBXcSqFwNcjF7ro8doAHBY0iCZBzkNwECGV4Bg98wbk4q+khQbHVtIGphbRleAYNYA0kFousEAQJD
  amFtoQUAAOEuBmHBjWrhAgPgAIUZBTF7xZV7zbP3AUNqYW2CZBzkNwEC4IPfMG5OKvpIUGx1bSBqYW0ZXgGDWANJBa
  LrBAECoQPIC+EuauGCZBzkNwECAYUZBTF7xZV7zbP3AENqYW2CZBzkNwAC4IPfMG5OKvpIUGx1bSBqYW0ZLAGDWANJ
  BaLrBAECQ29hdIcZBXcSqFwNcjF7ro8doALBBPvgGLSD3zBuTir6SE9hdCBtaWxrGLSDWANJBaLrAQMBQ29hdKEFAA
  DhLgZhwY1q4QID4ACFGQUxe8WVe82z9wFDb2F0gmQc5DcBAeCD3zBuTir6SE9hdCBtaWxrGLSDWANJBaLrAQEDoQPI
  C+EuauGCZBzkNwEBAYUZBTF7xZV7zbP3AENvYXSCZBzkNwAD4IPfMG5OKvpIT2F0IG1pbGsYyINYA0kFousBAQNg4A
  NnfqGt
  """

// From the last build without `cancel`, after `init catalog`, placing and confirming tea's two
// displays, and `change monday`.
pub const tea_displayed = """
  hPYJWXZLfcWqZkN0ZWGIAAAZBahcaGgNcjF7ro8doAIDGZABZoNYA0kFousJAQGCGQV3EgPBBPvgg1gDSQWi6wEKAY
  IZBXcSA8EE++CDWANJBaLrAQIBghkFdxIDwQT74IPfMG5OKvpJR3JlZW4gdGVhGZABg1gDSQWi6wECAUN0ZWGjBQAA
  4S4GYcGNauECAeAAhRkFMXvFlXvNs/cAQ3RlYYJkHOQ3AAHgg98wbk4q+klHcmVlbiB0ZWEZ9AGDWANJBaLrAQIBAg
  PgAIUZBTF7xZV7zbP3AkN0ZWGCZBzkNwEB4IPfMG5OKvpJR3JlZW4gdGVhGfQBg1gDSQWi6wkBAQID4ACFGQUxe8WV
  e82z9wFDdGVhgmQc5DcCAeCD3zBuTir6SUdyZWVuIHRlYRn0AYNYA0kFousBCgFgQ2phbYgAABkFqFxoaA1yMXuujx
  2gAgEZLAFig1gDSQWi6wQBAoIZBXcSAcEE++CD3zBuTir6SFBsdW0gamFtGV4Bg1gDSQWi6wQBAkNqYW2hBQAA4S4G
  YcGNauECAeAAhRkFMXvFlXvNs/cAQ2phbYJkHOQ3AALgg98wbk4q+khQbHVtIGphbRksAYNYA0kFousEAQJgQ29hdI
  gAABkFqFxoaA1yMXuujx2gAgEYtGKDWANJBaLrAQEDghkFdxIBwQT74IPfMG5OKvpIT2F0IG1pbGsYtINYA0kFousB
  AQNDb2F0oQUAAOEuBmHBjWrhAgHgAIUZBTF7xZV7zbP3AENvYXSCZBzkNwAD4IPfMG5OKvpIT2F0IG1pbGsYyINYA0
  kFousBAQNgYOADny0Yqg==
  """

// From the last build that kept no record of a cancel, after `init catalog`, `change monday`,
// `print` and `cancel jam`.
pub const jam_cancelled = """
  hPYJWXZLfcWqZkN0ZWGIAAAZBahcaGgNcjF7ro8doAIBGZABYoNYA0kFousBAgGDGQV3EgzXAcJFnYJkHOQ3AgHgQI
  PfMG5OKvpJR3JlZW4gdGVhGZABg1gDSQWi6wECAUN0ZWGiBQAA4S4GYcGNauECAeAAhRkFMXvFlXvNs/cAQ3RlYYJk
  HOQ3AAHgg98wbk4q+klHcmVlbiB0ZWEZ9AGDWANJBaLrAQIBAuDgAIUZBTF7xZV7zbP3AUN0ZWGCZBzkNwIB4IPfMG
  5OKvpJR3JlZW4gdGVhGZABg1gDSQWi6wECAWBDamFtiAAAGQWoXGhoDXIxe66PHaACARksAWKDWANJBaLrBAECgxkF
  dxIM1wDBY0iCZBzkNwACQIPfMG5OKvpIUGx1bSBqYW0ZLAGDWANJBaLrBAECQ2phbaIFAADhLgZhwY1q4QIB4ACFGQ
  Uxe8WVe82z9wBDamFtgmQc5DcAAuCD3zBuTir6SFBsdW0gamFtGSwBg1gDSQWi6wQBAgLg4ACFGQUxe8WVe82z9wFD
  amFtgmQc5DcBAuCD3zBuTir6SFBsdW0gamFtGV4Bg1gDSQWi6wQBAmBDb2F0iAAAGQWoXGhoDXIxe66PHaACARi0Yo
  NYA0kFousBAQODGQV3EgzXAcJFnYJkHOQ3AQHgQIPfMG5OKvpIT2F0IG1pbGsYtINYA0kFousBAQNDb2F0ogUAAOEu
  BmHBjWrhAgHgAIUZBTF7xZV7zbP3AENvYXSCZBzkNwAD4IPfMG5OKvpIT2F0IG1pbGsYyINYA0kFousBAQMC4OAAhR
  kFMXvFlXvNs/cBQ29hdIJkHOQ3AQHgg98wbk4q+khPYXQgbWlsaxi0g1gDSQWi6wEBA2Bg4APN8+RD
  """

// From the last build that called a lost label "set aside", after `init catalog`, `change monday`,
// `print`, `confirm 1-02L`, `reprint 1-01K` and `cancel tea`.
pub const oat_lost = """
  hPYJWXZLfcWqZkN0ZWGJAAAZBahcaGgNcjF7ro8doJi/AgEZkAFig1gDSQWi6wECAYMZBXcSDNcAwWNIgmQc5DcAAU
  CD3zBuTir6SUdyZWVuIHRlYRn0AYNYA0kFousBAgFDdGVhogUAAOEuBmHBjWrhAgHgAIUZBTF7xZV7zbP3AEN0ZWGC
  ZBzkNwAB4IPfMG5OKvpJR3JlZW4gdGVhGfQBg1gDSQWi6wECAQLg4ACFGQUxe8WVe82z9wFDdGVhgmQc5DcCAeCD3z
  BuTir6SUdyZWVuIHRlYRmQAYNYA0kFousBAgFgoQMZBWhoDXIBYoNYA0kFousBAgGDGQV3EgzXAMFjSIJkHOQ3AAFA
  g98wbk4q+klHcmVlbiB0ZWEZ9AGDWANJBaLrAQIBQ2phbYkAABkFqFxoaA1yMXuujx2gmL8CARleAWKDWANJBaLrBA
  ECgxkFdxIM1wHBY0iCZBzkNwECQIPfMG5OKvpIUGx1bSBqYW0ZXgGDWANJBaLrBAECQ2phbaEFAADhLgZhwY1q4QID
  4ACFGQUxe8WVe82z9wFDamFtgmQc5DcBAuCD3zBuTir6SFBsdW0gamFtGV4Bg1gDSQWi6wQBAqEDyAvhLmrhgmQc5D
  cBAgGFGQUxe8WVe82z9wBDamFtgmQc5DcAAuCD3zBuTir6SFBsdW0gamFtGSwBg1gDSQWi6wQBAmBDb2F0iQAAGQWo
  XGhoDXIxe66PHaCYvwIBGLRig1gDSQWi6wEBA4MZBXcSDNcBwQT7gmQc5DcBAUCD3zBuTir6SE9hdCBtaWxrGLSDWA
  NJBaLrAQEDQ29hdKIFAADhLgZhwY1q4QIB4ACFGQUxe8WVe82z9wBDb2F0gmQc5DcAA+CD3zBuTir6SE9hdCBtaWxr
  GMiDWANJBaLrAQEDAuDgAYUZBTF7xZV7zbP3AUNvYXSCZBzkNwEB4IPfMG5OKvpIT2F0IG1pbGsYtINYA0kFousBAQ
  NgYGDgA4S2b8Y=
  """
