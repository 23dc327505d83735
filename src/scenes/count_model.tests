// Any series of reports, moves and cancellations, against a plain model.
import server/scenarios { Reply, TestClient, kill, move_clock, start }
import ../main { with_server }
import ./common { Student, Studio, claim_at, moment, move_count, new_studio, report }

with scenarios

type SlotNumber = Int where 0 <= it < 4
type Quarters = Int where -96 <= it <= 96
type Seconds = Int where -1 <= it <= 1

// A report, whose start is that far from its slot's.
data Sent { slot: SlotNumber, quarters: Quarters, seconds: Seconds, is_confirmed: Bool }

type CountStep =
  | send(Sent)
  | send_on_time(SlotNumber)
  | move(SlotNumber, SlotNumber)
  | set_aside(SlotNumber, Bool)
  | cancel(SlotNumber)
  | crash

type CountSteps = List<CountStep> where it.size <= 30

data ModelCount { start: Moment, pedestrians: Int }

data ModelSlot {
  id: Text,
  student: Student,
  start: Moment,
  count: ModelCount? = none,
  is_set_aside: Bool = false,
  is_canceled: Bool = false,
}

// The slots as README.md and NOTES.md describe them, at two in the afternoon. Each method returns
// the code of the refusal, or "ok".
data Model { slots: List<ModelSlot> }

fn Model.send(edit self, at: SlotNumber, count: ModelCount, is_confirmed: Bool) -> Text {
  if @slots[at].is_canceled { return "not_found" }
  if count.start + 10m > moment("14:01") { return "in_the_future" }
  for i, slot in @slots {
    if i != at and slot.student == @slots[at].student and slot.count is some(other) {
      if -10m < other.start - count.start < 10m { return "counts_overlap" }
    }
  }

  if not (is_confirmed or -30m <= count.start - @slots[at].start <= 30m) {
    return "far_from_booking"
  }

  @slots[at].count = count
  "ok"
}

fn Model.move(edit self, from: SlotNumber, to: SlotNumber) -> Text {
  (source, target) = (@slots[from], @slots[to])
  if source.count is none or target.is_canceled or target.student != source.student {
    return "not_found"
  }

  if source.is_set_aside or target.is_set_aside { return "is_set_aside" }
  @slots[from].count = target.count
  @slots[to].count = source.count
  "ok"
}

fn Model.set_aside(edit self, at: SlotNumber, is_wanted: Bool) -> Text {
  if @slots[at].count is none or not (is_wanted or @slots[at].is_set_aside) { return "not_found" }
  @slots[at].is_set_aside = is_wanted
  "ok"
}

fn Model.cancel(edit self, at: SlotNumber) -> Text {
  if @slots[at].is_canceled { return "not_found" }
  if @slots[at].count is not none { return "already_counted" }
  @slots[at].is_canceled = true
  "ok"
}

fn Model.expect_listed(self, student: Student, listed: Reply) {
  slots = @slots.filter(slot => slot.student == student and not slot.is_canceled)
  expect listed.int_at("slots.size") == slots.size
  for i, slot in slots {
    expect listed.text_at("slots.{i}.id") == slot.id
    expect listed.json_at("slots.{i}.is_set_aside") == "{slot.is_set_aside}"
    expect listed.json_at("slots.{i}").contains("pedestrians") == (slot.count is not none)
    if slot.count is some(count) {
      expect listed.text_at("slots.{i}.count.start") == "{count.start}"
      expect listed.text_at("slots.{i}.count.end") == "{count.start + 10m}"
      expect listed.int_at("slots.{i}.count.pedestrians") == count.pedestrians
    }
  }
}

fn outcome_of(reply: Reply) -> Text {
  if reply.status() < 300 { "ok" } else { reply.text_at("error") }
}

fn send_to_both(edit model: Model, students: [TestClient], sent: Sent, pedestrians: Int) {
  ModelSlot { id, student, start: booked, .. } = model.slots[sent.slot]
  count = ModelCount { start: booked + sent.quarters * 15m + sent.seconds * 1s, pedestrians }
  confirm_times = if sent.is_confirmed { some(true) } else { none }
  reply =
    report(students[Int(student)], id, "{count.start}", pedestrians, confirm_times: confirm_times)
  expect outcome_of(reply) == model.send(sent.slot, count, sent.is_confirmed)
}

test "the counts agree with a plain model after every request" (steps: CountSteps) {
  set_time_limit(120s)
  with_server(() => {
    Studio { tutor, ann, bo, high, mill, quay, .. } = new_studio()
    students = [ann, bo]
    bookings = [
      (Student.ann, high, "12:00"),
      (Student.ann, mill, "12:15"),
      (Student.ann, quay, "13:00"),
      (Student.bo, quay, "12:00"),
    ]

    var model = Model { slots: [] }
    for (student, street, clock) in bookings {
      id = claim_at(students[Int(student)], street, clock).text_at("id")
      model.slots.push(ModelSlot { id, student, start: moment(clock) })
    }

    move_clock(5h)

    // Each count's number is that of its step, so no two can be taken for each other.
    for number, step in steps {
      match step {
        :send(sent) => send_to_both(edit model, students, sent, number)
        :send_on_time(slot) => {
          sent = Sent { slot, quarters: 0, seconds: 0, is_confirmed: false }
          send_to_both(edit model, students, sent, number)
        }
        :move(from, to) => {
          ModelSlot { id, student, .. } = model.slots[from]
          reply = move_count(students[Int(student)], id, model.slots[to].id)
          expect outcome_of(reply) == model.move(from, to)
        }
        :set_aside(at, is_wanted) => {
          path = "/set-aside/{model.slots[at].id}"
          reply = if is_wanted { tutor.put(path, "") } else { tutor.delete(path) }
          expect outcome_of(reply) == model.set_aside(at, is_wanted)
        }
        :cancel(at) => {
          ModelSlot { id, student, .. } = model.slots[at]
          expect outcome_of(students[Int(student)].delete("/slots/{id}")) == model.cancel(at)
        }
        :crash => {
          kill()
          start([])
        }
      }

      for student in Student.all {
        model.expect_listed(student, students[Int(student)].get("/slots"))
      }
    }
  })
}
