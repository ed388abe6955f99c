// Answers a channel's questions, each for all of its messages at once.

import ./buckets { Row, no_key }
import ./memos { Memos }
import ./plans { Plan, Step, draft, known_from, plan }
import ./questions { Group, Mark, Partner, Questions, with_memos }
import ./queues { Queue, whole_index, vacant }
import ./rulebook { CompiledRule }
import ./search { Frame }
import ./sieves { Limits, Sieve }

// A channel's messages, oldest first, and the marks of each in turn.
pub data Answers {
  rows: List<Row>,
  marks: List<Bool>,
  mark_count: Mark,
  // How many messages its searches tried. Tests use it to measure work without a clock.
  tries: Int = 0,
}

pub inline fn Answers.marks_of(self, place: Size) -> [Bool] {
  @marks[place * @mark_count..(place + 1) * @mark_count]
}

inline fn Answers.set(edit self, place: Size, mark: Mark, value: Bool) {
  @marks[place * @mark_count + mark] = value
}

// A message that hasn't found a partner yet.
data Seeker { limits: Limits, place: Size }

// How many partners a seeker tries at once.
const lanes = 8

type Inquiry {
  queues: [Queue],
  own: read Queue,
  frame: Frame,
  answers: Answers,
  // By row, each message's place in the answers.
  places: List<u32>,
  seekers: List<Seeker> = [],
}

pub fn answer(
  questions: Questions,
  channel: Size,
  queues: [Queue],
  rules: [CompiledRule],
  max_tries: Size? = none,
) -> Answers {
  claim channel < queues.size and queues[channel].is_oldest_first(result.rows)
  claim every row: Row { result.rows.has(row) == (queues[channel].age(row) != vacant) }

  own = queues[channel]
  rows = own.rows(whole_index, no_key)
  var places = List.filled(own.row_count(), u32(0))
  for place, row in rows { places[row] = u32(place) }
  marks = List.filled(rows.size * questions.mark_count, false)
  answers = Answers { rows, marks, mark_count: questions.mark_count }
  var inquiry = Inquiry { queues, own, frame: Frame.new(rules), answers, places }
  for step, mark in questions.own { inquiry.ask_own(step, mark) }

  var oldest_rows = Map<Size, List<Row>>()
  for step, partner in questions.partners {
    if queues[step.lookup.channel].size() == 0 { continue }
    for row in oldest_rows.get_or_insert_by(partner.index, () => own.oldest_rows(partner.index)) {
      inquiry.ask_partner(step, partner, row)
    }
  }

  // Each question so far took one pass through a queue, so the limit is only for the groups.
  inquiry.frame.max_tries = max_tries
  for group in questions.groups { inquiry.ask_group(group, rules[group.rank]) }
  inquiry.answers.tries = inquiry.frame.tries
  take inquiry.answers
}

fn Inquiry.ask_own(edit self, step: Step, mark: Mark) {
  if step.extras is none and step.sieve is none {
    for place in 0..@answers.rows.size { @answers.set(place, mark, true) }
  } else if step.extras is none and step.sieve is some(sieve) and sieve.is_fixed() {
    for place in 0..@answers.rows.size {
      fields = @own.fields(@answers.rows[place])
      @answers.set(place, mark, sieve.passes_fixed(field => fields[field]))
    }
  } else {
    for place in 0..@answers.rows.size {
      @answers.set(place, mark, @frame.try_first(step, @queues, @answers.rows[place]))
    }
  }
}

// Asks for all the messages that look in the same bucket as `oldest` does.
fn Inquiry.ask_partner(edit self, step: Step, partner: Partner, oldest: Row) {
  queue = @queues[step.lookup.channel]
  key = step.lookup.key(source => known_from(@own.fields(oldest), source))
  bucket = queue.bucket(step.lookup.index, key) else return
  if step.extras is none and step.sieve is some(sieve) and not sieve.is_fixed() {
    @gather_seekers(sieve, partner.index, oldest)
    sift(edit @seekers, sieve, queue, step.lookup.index, bucket.oldest, edit @answers, partner.mark)
    return
  }

  var next: Row? = oldest, is_found = false
  while next is some(row) {
    next = @own.newer(partner.index, row)

    // Without extras, nothing but the key depends on who's asking.
    if row == oldest or step.extras is not none {
      @frame.load_first(@own, row)
      @frame.rows[0] = row
      is_found = @frame.scan(step, @queues, bucket.oldest) is not none
    }

    @answers.set(@places[row], partner.mark, is_found)
  }
}

fn Inquiry.gather_seekers(edit self, sieve: Sieve, index: Size, oldest: Row) {
  @seekers.clear()
  var row = oldest
  loop {
    fields = @own.fields(row)
    if sieve.limits(source => known_from(fields, source)) is some(limits) {
      @seekers.push(Seeker { limits, place: @places[row] })
    }

    row = @own.newer(index, row) else return
  }
}

// Marks each seeker that a message of the bucket suits.
simd fn sift(
  edit seekers: List<Seeker>,
  sieve: Sieve,
  queue: Queue,
  index: Size,
  oldest: Row,
  edit answers: Answers,
  mark: Mark,
) {
  var next: Row? = oldest, lows = [0; lanes], highs = [0; lanes], bits = [0; lanes]
  while not seekers.is_empty() {
    var count = 0
    while count < lanes and next is some(row) {
      next = queue.newer(index, row)
      fields = queue.fields(row)
      (lows[count], highs[count], bits[count]) = sieve.tested_values(field => fields[field])
      count += Int(sieve.passes_fixed(field => fields[field]))
    }

    if count == 0 { return }
    for spare in count..lanes {
      (lows[spare], highs[spare], bits[spare]) = (lows[0], highs[0], bits[0])
    }

    var left = 0
    for at in 0..seekers.size {
      seeker = seekers[at]
      var suited = 0
      for k in 0..lanes {
        suited |= Int(sieve.admits(seeker.limits, lows[k], highs[k], bits[k]))
      }

      answers.set(seeker.place, mark, suited != 0)
      seekers[left] = seeker
      left += Int(suited == 0)
    }

    seekers.truncate(left)
  }
}

// The messages for which `filled` are the slots that weren't missing, among the first `asked` of a
// group.
data Cohort { places: List<Size>, filled: List<Size>, asked: Size }

fn Inquiry.ask_group(edit self, group: Group, rule: CompiledRule) {
  @frame.memos = Memos.new()
  _ = @frame.memos.add_tables(rule)

  var everyone = List<Size>(), spare_queues = List<Queue>()
  for place in 0..@answers.rows.size {
    if @answers.marks_of(place)[group.own] and not @answers.marks_of(place)[group.gave_up] {
      everyone.push(place)
    }
  }

  for place in everyone { @answers.set(place, group.worked_out, true) }
  var cohorts: List<Cohort> = [Cohort { places: everyone, filled: [group.order[0]], asked: 0 }]
  while cohorts.pop() is some(cohort) {
    at = cohort.asked
    order = cohort.filled + [group.order[at + 1]]
    var found = cohort.places.filter(place => @answers.marks_of(place)[group.alone[at]])
    if order.size > 2 and not found.is_empty() {
      if order.size == at + 2 and group.plans.get(at - 1) is some(planned) {
        keep_filled(edit found, planned, group, edit @answers, @queues, edit @frame)
      } else {
        @keep_unplanned(edit found, rule, order, group, edit spare_queues)
      }
    }

    for place in found { @answers.set(place, group.together[at], true) }
    if at + 1 == group.together.size { continue }
    rest = cohort.places.filter(place => {
      marks = @answers.marks_of(place)
      not marks[group.together[at]] and not marks[group.gave_up]
    })

    if not rest.is_empty() {
      cohorts.push(Cohort { places: rest, filled: cohort.filled, asked: at + 1 })
    }

    if not found.is_empty() {
      cohorts.push(Cohort { places: found, filled: order, asked: at + 1 })
    }
  }
}

// There are too many sets of slots to plan ahead for each. If this one needs an index that the
// machine doesn't keep, it's built on a copy of the queues.
fn Inquiry.keep_unplanned(
  edit self,
  edit places: List<Size>,
  rule: CompiledRule,
  order: [Size],
  group: Group,
  edit spare_queues: List<Queue>,
) {
  var drafted = with_memos(draft(rule, order), rule, order)
  for at in 0..order.size {
    step = drafted.steps[at]
    index = @queues[step.lookup.channel].find_index(step.key_fields) else {
      if spare_queues.is_empty() { spare_queues.extend(@queues) }
      indexed = with_memos(plan(rule, order, edit spare_queues), rule, order)
      keep_filled(edit places, indexed, group, edit @answers, spare_queues, edit @frame)
      return
    }

    drafted.set_index(at, index)
  }

  keep_filled(edit places, drafted, group, edit @answers, @queues, edit @frame)
}

// The messages have to meet the first step's conditions. One whose search gives up is marked, and
// isn't kept.
fn keep_filled(
  edit places: List<Size>,
  planned: Plan,
  group: Group,
  edit answers: Answers,
  queues: [Queue],
  edit frame: Frame,
) {
  places.retain(place => {
    frame.place_first(planned, queues, answers.rows[place])
    frame.start_search()
    is_filled = frame.fill_children(planned, 0, queues)
    if frame.has_given_up() {
      answers.set(place, group.worked_out, false)
      answers.set(place, group.gave_up, true)
    }

    is_filled
  })
}
