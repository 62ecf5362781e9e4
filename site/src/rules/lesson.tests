import ./helpers { after }

fn lesson_after(keys: Str) -> Lesson? { next(after(:one, keys)) }

test lesson_after {
  "W1"                                        => :walk
  "U100"                                      => :run(true)
  "U140"                                      => :go_back
  "U100 W20 R34 L28"                          => :calm
  "U100 W20 R34 L28 W85 U149"                 => :run(false)
  "U100 W20 R34 L28 W85 U149 W20 L42 R28 W85" => none
}

test "a charter in light airs has no lessons" { expect next(Crossing(:charter(1))) is none }
