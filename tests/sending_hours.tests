// Sending hours, through the package's public calls. Times are New York's, in March 2027.

import bytes
import codec

import ../followups { Enrollment, Plan, Sequence }
import ../helpers { march }

// The last version without hours saved these, so don't regenerate them. In the sequence, `tips` is
// 12 hours after the enrollment, and Ann enrolled on Monday the 1st at 10:00.
const old_sequence: List<Text> = [
  "g38Q2XDyfwGCAZ1N2qEE2F1MehynGLREdGlwc2BgwXNKHACw6w4KYKEDdmtTd/mAAUNhbm6G0S9btlrI",
  "J+hc8b3+4OAeANx9RaZoBmBgYA==",
]

// The plan is `tomorrow` and then `text`, and the enrollment has missed both.
const old_plan: Str = "ggGdTdqiBNhdTHocpxi0SHRvbW9ycm93YGDBgWwcAGDXHRREdGV4dGBgwUebAGA="

const old_enrollment: List<Text> = [
  "htEvW7ZayCfoXPG9/h4AgBEcp2gG4B4A3H1FpmgGYkR0ZXh0gxtwhsRn7kh0b21vcnJvd4OtQgiBBPse",
  "ACSl8qdoBsAXsx4A3H1FpmgGHABg1x0UYGRIdG9tb3Jyb3eDrUIIgQT7HgAkpfKnaAbAF7MeANx9RaZo",
  "BkR0ZXh0g61CCIEE+x4AJKXyp2gGwBezHgAkpfKnaAY=",
]

test "a sequence that was saved before there were hours still opens" {
  sequence = try bytes.try_decode<Sequence>(try codec.from_base64(old_sequence.join("")))
  expect sequence.plan.hours is none and sequence.next_due() == march(1, 22h)
}

test "a plan and an enrollment that were saved before there were hours still carry on" {
  plan = try bytes.try_decode<Plan>(try codec.from_base64(old_plan))
  var ann = try bytes.try_decode<Enrollment>(try codec.from_base64(old_enrollment.join("")))
  expect ann.is_finished(plan)
  ann.set_appointment(march(7, 23h))
  expect ann.advance(plan, march(6, 23h)).map(it => it.id) == ["tomorrow", "text"]
}
