// What earlier versions of the package saved, oldest first. Each has to open and carry on by
// today's rules. Don't regenerate them, since today's code would write today's format.

import bytes { Anywhere, Bytes }
import codec

import ../followups { Change, Enrollment, Fate, Impact, Plan, Sequence, Step }
import ../helpers {
  day, days_before, fates, has_finished, hour, ids_at, march, read_back, sent, sent_with_due,
  sent_with_number, weekdays,
}

fn restore<T: Bytes<Anywhere> + Owned>(base64: [Text]) -> T {
  saved = codec.from_base64(base64.join("")) else panic("not base64")
  bytes.try_decode<T>(saved) else panic("unreadable")
}

// The first version saved this.
const first_save: List<Text> = [
  "g38Q2XDyfwOCAZ1N2qME2F1MehynGLRHd2VsY29tZWBgwXNKAEVudWRnZWFHcmVwbGllZGFGb3BlbmVk",
  "wUebHAAghlk8SHRvbW9ycm93YGDBgWwcAGDXHRRhRGxlZnSiA3ZrU3f5gAFDYW5uhdEvW7ZayFzxvf4c",
  "AGCSDLXgAGFGb3BlbmVkYkd3ZWxjb21lg61CCIEE+xwAYNcdFMD6sgACQmJvhdEvW7ZayFzxvf4cAGCS",
  "DLVEbGVmdABhRGxlZnRiR3dlbGNvbWWDrUIIgQT7HABg1x0UwPqyAA==",
]

test "a sequence that the first version saved still carries on" {
  var sequence = restore<Sequence>(first_save)
  if each(false, true) { sequence = read_back(sequence) }

  expect (try sequence.get("bo")).exit_event == "left"

  sequence.enroll("cy", day(8))
  expect sent_with_number(edit sequence, day(8))
    == ["ann 1 nudge", "ann 1 tomorrow", "cy 4 welcome"]
}

// The first version saved this too. The plan is `welcome`, and `week` 168 hours before the
// appointment. Ann's enrollment begins at 100, for 200, and nothing has been released.
const just_enrolled: List<Text> = [
  "g38Q2XDyfwGCAZ1N2qIE2F1MehynGLRHd2VsY29tZWBgwXNKAER3ZWVrYGDBgWwcAKDj0IxgoQN2a1N3",
  "+YABQ2FuboXRL1u2Wshc8b3+HAAgWKOn4BwAEKzRU2Bg",
]

test "an old save's reminder waits for the enrollment to begin, and then follows the welcome" {
  var sequence = restore<Sequence>(just_enrolled)
  expect sequence.next_due() == hour(100)
  expect fates(sequence, hour(40)) == List.filled(2, Fate.expected(:released, hour(100)))
  expect sent(edit sequence, hour(40)) == []
  expect sent_with_due(edit sequence, hour(100))
    == [("ann welcome", hour(100)), ("ann week", hour(100))]
}

// The first version saved this too. The plan is `week`, `tomorrow` and a text 5 hours after that.
// Ann's enrollment begins at 190, for 200, but she got `tomorrow` at 180.
const reminded_early: List<Text> = [
  "g38Q2XDyfwGCAZ1N2qME2F1MehynGLREd2Vla2BgwYFsHACg49CMSHRvbW9ycm93YGDBgWwcAGDXHRRE",
  "dGV4dGBgwUebHAA04jAEYKEDdmtTd/mAAUNhbm6F0S9btlrIXPG9/hwAIFijp+AcALiTQZ9gZER3ZWVr",
  "g61CCIEE+xwAUM/flsDICxwAgHTSGkh0b21vcnJvd4OtQgiBBPscAFDP35bA+rIcAMCAhZM=",
]

test "what an old save decided before the enrollment stands, and the rest waits for it" {
  var sequence = restore<Sequence>(reminded_early)
  expect fates(sequence, hour(181)) == [
    :decided(:superseded, hour(180)),
    :decided(:released, hour(180)),
    :expected(:released, hour(190)),
  ]

  // The reminder that she has had still holds back a farther one.
  sequence.revise(Plan(sequence.plan.steps + [days_before("three_days", 3)]), hour(181))
  expect sent(edit sequence, hour(185)) == []
  expect sent_with_due(edit sequence, hour(190)) == [("ann text", hour(190))]
}

// The last version without hours saved this. `tips` is 12 hours after the enrollment, and Ann
// enrolled on Monday, 1 March, at 10:00 in New York.
const old_sequence: List<Text> = [
  "g38Q2XDyfwGCAZ1N2qEE2F1MehynGLREdGlwc2BgwXNKHACw6w4KYKEDdmtTd/mAAUNhbm6G0S9btlrI",
  "J+hc8b3+4OAeANx9RaZoBmBgYA==",
]

test "a sequence that was saved before there were hours opens, and a revision can add them" {
  var sequence = restore<Sequence>(old_sequence)
  expect sequence.plan.hours is none and sequence.next_due() == march(1, 22h)

  revised = Plan([Step { id: "tips", timing: :after_enrollment(12h) }], ["left"], weekdays(8h, 20h))
  moved = Change {
    step: "tips",
    before: :expected(:released, march(1, 22h)),
    after: :expected(:released, march(2, 8h)),
  }

  expect sequence.preview(revised, march(1, 12h))
    == [Impact { subject: "ann", exits_by: none, changes: [moved] }]
  sequence.revise(revised, march(1, 12h))
  expect sequence.next_due() == march(2, 8h)
}

// That version saved these too. The plan is `tomorrow` and then `text`, and the enrollment has
// missed both.
const old_plan: List<Text> = ["ggGdTdqiBNhdTHocpxi0SHRvbW9ycm93YGDBgWwcAGDXHRREdGV4dGBgwUebAGA="]

const old_enrollment: List<Text> = [
  "htEvW7ZayCfoXPG9/h4AgBEcp2gG4B4A3H1FpmgGYkR0ZXh0gxtwhsRn7kh0b21vcnJvd4OtQgiBBPse",
  "ACSl8qdoBsAXsx4A3H1FpmgGHABg1x0UYGRIdG9tb3Jyb3eDrUIIgQT7HgAkpfKnaAbAF7MeANx9RaZo",
  "BkR0ZXh0g61CCIEE+x4AJKXyp2gGwBezHgAkpfKnaAY=",
]

test "a plan and an enrollment that were saved before there were hours still carry on" {
  plan = restore<Plan>(old_plan)
  var ann = restore<Enrollment>(old_enrollment)
  expect ann.is_finished(plan)
  ann.set_appointment(march(7, 23h))
  expect ids_at(edit ann, plan, march(6, 23h)) == ["tomorrow", "text"]
}

// The last version that didn't record start-overs saved this. The plan is `booked` and `tomorrow`.
// Ann started over at 10, for 300, and has had `booked`.
const started_over: List<Text> = [
  "g38Q2XDyfwKDywUBnU3a4KIG2F2sY0x6HKcYtJnURmJvb2tlZABgYMFzSgAASHRvbW9ycm93AGBgwYFs",
  "HABg1x0UAGChA3ZrU3f5gAJDYW5uiNEvXDBbtlrI198n6Fzxvf4cADAEdftg4BwAaMRhCOBgYGJGYm9v",
  "a2VkhK1Cil8IgQT7HABoxGEI4MD6shwAaMRhCA==",
]

test "an old save opens, and the first start-over after that is remembered" {
  var sequence = restore<Sequence>(started_over)
  expect sequence.next_due() == hour(276)
  sequence.start_over("ann", hour(10), hour(400))
  expect sequence.start_over("ann", hour(10), hour(300)) fails :stale_request
  expect sent_with_number(edit sequence, hour(10)) == ["ann 3 booked"]
}

// The last version that sent follow-ups for a canceled visit saved this. The plan is `email`
// and a text 6 hours after that. Ann got `email` at 76 and canceled, and Bo missed both.
const canceled_and_missed: List<Text> = [
  "g38Q2XDyfwKDywUBnU3a4KIG2F2sY0x6HKcYtJnURWVtYWlsAGBgwYFsHABg1x0UAER0ZXh0AGBgwUeb",
  "HADYdQcFAGCiA3ZrU3f5gAFDYW5uiNEvXDBbtlrI198n6Fzxvf7gYOAA4GBgYkVlbWFpbIStQopfCIEE",
  "+xwAsNSzP+DA+rIcALDUsz8CQmJviNEvXDBbtlrI198n6Fzxvf4cAGjEYQhg4ADgYkR0ZXh0gxtwhsRn",
  "7kVlbWFpbIStQopfCIEE+xwA0IjDEODAF7MAHABg1x0UYGRFZW1haWyErUKKXwiBBPscANCIwxDgwBez",
  "AER0ZXh0hK1Cil8IgQT7HACw1LM/4MAXsxwAqP7KFQ==",
]

test "an old save's follow-ups go by today's rules" {
  var sequence = restore<Sequence>(canceled_and_missed)
  sequence.set_appointment("bo", hour(200))
  expect sent(edit sequence, hour(82)) == [] and has_finished(sequence)
  expect sent(edit sequence, hour(176)) == ["bo email"]
    and sent(edit sequence, hour(182)) == ["bo text"]
}
