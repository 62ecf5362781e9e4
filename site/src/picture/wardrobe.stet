// What everyone wears. Each figure is drawn 170 units tall, with its feet at the origin and the
// middle of its head at (0, -140).
import ../rules/cast { Role }
import ./pen { white }

// An SVG path and its tone.
pub type Mark = shape(Literal, Int) | line(Literal, Int)

// `clothes` are drawn before the head, and `trimmings` after it.
pub data Costume { sleeves: Int, trousers: Int = 16, clothes: List<Mark>, trimmings: List<Mark> }

const jacket = "M-20-118Q0-124 20-118Q27-85 23-50H-23Q-27-85-20-118Z"
const paunch = "M-20-118Q0-124 20-118Q46-74 24-48H-24Q-46-74-20-118Z"
const gown = "M-19-118Q0-124 19-118L19-84Q38-52 40-10Q0 0-40-10Q-38-52-19-84Z"
const bob = "M-27-126Q-36-170 0-169Q36-170 27-126L21-128V-151H-21V-128Z"
const parting = "M-25-142Q-28-168 0-166Q28-168 25-142Q18-158 0-159Q-18-158-25-142Z"

const mustache =
  "M0-135Q-10-140-16-134Q-22-132-26-139Q-24-123 0-130Q24-123 26-139Q22-132 16-134Q10-140 0-135Z"

const spectacles = "M-2-144A7 7 0 1 0-2-143.9H2A7 7 0 1 0 2-144"
const top_hat = "M-30-157Q0-150 30-157L19-162L22-198H-22L-19-162Z"
const bowler = "M-31-156Q0-150 31-156L22-161Q22-184 0-184Q-22-184-22-161Z"
const peaked_cap = "M-22-158L-31-174Q0-186 31-174L22-158Z"
const peak = "M-24-160H24Q22-150 0-151Q-22-150-24-160Z"

fn gentleman(coat: Literal, tone: Int, take trimmings: List<Mark>) -> Costume {
  shirt = Mark.shape("M-11-119L0-82L11-119Z", white)
  bow_tie = Mark.shape("M-8-113L8-106V-113L-8-106Z", 10)
  Costume { sleeves: tone, clothes: [:shape(coat, tone), shirt, bow_tie], trimmings }
}

fn lady(tone: Int, take trimmings: List<Mark>) -> Costume {
  lace = if tone > 60 { 45 } else { 88 }
  hem = Mark.line("M-35-24Q-27-12-18-21Q-9-9 0-20Q9-9 18-21Q27-12 35-24M-17-83H17", lace)
  Costume {
    sleeves: tone,
    clothes: [:shape(gown, tone), hem, :line("M-12-114Q0-88 12-114", lace)],
    trimmings,
  }
}

pub fn costume(role: Role) -> Costume {
  match role {
    :cook => cook
    :bride => bride
    :groom =>
      gentleman(jacket, 20, [:shape(top_hat, 14), :shape("M15-108L20-103L15-98L10-103Z", white)])
    :grandmother => grandmother
    :vicar => vicar
    :aunt => aunt
    :captain => captain
    :bridesmaid => lady(84, [:shape(bob, 14), :shape("M8-176L32-160L31-178L10-158Z", white)])
    :page_boy => page_boy
    :colonel => colonel
    :best_man =>
      gentleman(jacket, 48, [:shape("M-26-166L34-149L25-158L39-190L-1-202L-13-166Z", 60)])
    :dog => dog
    :accordionist => gentleman(paunch, 38, [
      :shape("M-24-153Q-44-172-4-174Q32-174 24-155Z", 14),
      :shape(mustache, 14),
    ])
    :tuba_player => gentleman(paunch, 26, [:shape(peaked_cap, 30), :shape(peak, 10)])
    :cousins => gentleman(jacket, 55, [:shape("M-34-156H34V-161H20V-176H-20V-161H-34Z", 86)])
    :neighbors => gentleman(paunch, 30, [:shape(bowler, 18), :shape(mustache, 30)])
    :in_laws => gentleman(jacket, 16, [:shape(top_hat, 40), :shape(mustache, white)])
    :cake | :bench => Costume { sleeves: white, clothes: [], trimmings: [] }
  }
}

// The other half of a waltzing couple.
pub fn partner(role: Role) -> Costume {
  match role {
    :cousins => lady(92, [:shape(bob, 30)])
    :neighbors =>
      lady(62, [:shape(parting, 20), :shape("M6-164Q4-196 26-198Q26-176 6-164Z", white)])
    else => lady(36, [
      :shape(bob, 80),
      :shape("M-14-166L-16-180L-7-172L0-184L7-172L16-180L14-166Z", white),
    ])
  }
}

const cook = Costume {
  sleeves: white,
  trousers: 34,
  clothes: [
    :shape(paunch, white),
    :shape("M-26-76H26L23-36Q0-30-23-36Z", 88),
    :line("M-9-100H-7M7-100H9M-9-88H-7M7-88H9", 7),
    :shape("M-15-118L0-104L15-118Z", 20),
  ],
  trimmings: [:shape("M-22-155V-163Q-44-166-34-178H34Q44-166 22-163V-155Q0-160-22-155Z", white)],
}

pub const cooks_back = Costume {
  ..cook,
  clothes: [
    :shape(paunch, white),
    :line("M-32-74H32M0-74Q-20-90-17-74Q-16-62 0-74Q20-90 17-74Q16-62 0-74L-7-52M0-74L8-54", 7),
  ],
}

pub const cooks_mustache = Mark.shape(mustache, 10)

const bride = Costume {
  sleeves: white,
  clothes: [Mark.shape("M-18-164Q-52-120-54-30H54Q52-120 18-164Z", 88)] + lady(white, []).clothes,
  trimmings: [
    :shape(bob, 18),
    :shape("M-26-158Q-26-172-15-169Q-9-179 0-172Q9-179 15-169Q26-172 26-158Q0-166-26-158Z", white),
  ],
}

const grandmother = lady(20, [
  :shape("M-12-164A14 13 0 1 1 12-164Z", 88),
  :shape(parting, 88),
  :line(spectacles, 7),
  :shape("M-25-116Q0-106 25-116L27-98L0-76L-27-98Z", 70),
])

const vicar = Costume {
  sleeves: 16,
  clothes: [
    :shape("M-19-118Q0-124 19-118L27-10H-27Z", 16),
    :shape("M-11-119H11V-107H-11Z", white),
    :line("M0-96V-74M-7-89H7", 85),
  ],
  trimmings: [:shape("M-42-157Q0-149 42-157L20-163Q0-184-20-163Z", 14)],
}

const aunt = lady(48, [
  :shape("M4-172Q8-226 52-214Q34-204 36-194Q20-190 4-172Z", white),
  :shape("M-24-160Q-24-188 0-188Q24-188 24-160Z", 30),
  :shape("M-60-152Q-10-180 60-168Q20-150-60-152Z", 86),
])

const captain = gentleman(paunch, 20, [
  :shape("M-25-138Q-30-104 0-98Q30-104 25-138Q16-120 0-119Q-16-120-25-138Z", white),
  :shape(peaked_cap, white),
  :shape(peak, 10),
  :line("M-13-80H-11M11-80H13M-13-66H-11M11-66H13", white),
])

const page_boy = Costume {
  sleeves: 90,
  trousers: 85,
  clothes: [:shape(jacket, 90), :shape("M-24-118H24L0-94L7-82H-7L0-94Z", 24)],
  trimmings: [:shape("M-23-155L-30-172H30L23-155Z", white), :line("M-24-160H24L38-146", 7)],
}

const colonel = gentleman(paunch, 52, [
  :shape("M-33-151Q-24-186 0-186Q24-186 33-151Q0-160-33-151Z", 88),
  :shape(mustache, white),
  :line("M16-144A7 7 0 1 0 16-143.9Q24-124 18-112", 7),
  :shape("M12-100H24V-92L18-84L12-92Z", white),
  :shape("M-30-62H30L33-6H-33Z", 36),
  :line("M-15-60V-8M0-60V-8M15-60V-8M-29-44H29M-30-24H30", 70),
])

const dog = Costume {
  sleeves: 90,
  trousers: 90,
  clothes: [
    :shape("M18-50Q56-56 50-96Q42-68 18-66Z", 25),
    :shape(paunch, 90),
    :shape("M-20-118H20V-108H-20Z", 20),
  ],
  trimmings: [
    :shape("M-14-162Q-48-166-40-116Q-22-122-14-162ZM14-162Q48-166 40-116Q22-122 14-162Z", 20),
    :shape("M-8-138Q0-143 8-138Q6-130 0-129Q-6-130-8-138Z", 10),
  ],
}
