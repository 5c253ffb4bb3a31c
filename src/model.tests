// Takes one routine through generated steps, and compares the server with three plain lists. This
// covers what no claim does: the count of flags, which repairs reach the draft, where its cues go,
// and a restart.
import calls { Seen }
import server/scenarios { kill, start }
import ../share/picks { Choice }
import ../share/plans { Entry }
import ../share/stretches { alone }
import ../share/versions { Status }
import ./drafts
import ./main { play }
import ./releases
import ./repairs
import ./routines
import ./school { School, going_back, open_school }
import ./syllabus

table Move     | title: Str     | starts_on: Char | leaves: Char {
  turn         | "Natural Turn" | 'R'             | 'R'
  right_change | "Right Change" | 'R'             | 'L'
  left_change  | "Left Change"  | 'L'             | 'R'
}

table Word     | text: Str {
  smile        | "smile"
  rise         | "rise"
  spaced_smile | " smile "
  space        | " "
}

// Only the turn is ever withdrawn, and its repair is the two changes. That keeps a cue or drops it
// by whether the turn's id is even or odd.
type Step =
  | append(Move)
  | prepend(Move)
  | add_anew(at: u8)
  | release
  | take_back
  | go_back
  | discard
  | toggle_turn
  | write_cue(at: u8, Word?)
  | repair(keeps_even: Bool, keeps_odd: Bool)
  | restart

type Steps = List<Step> where it.size <= 12

data Place { id: Int, move: Move, cue: Text = "" }

data Model {
  draft: List<Place>,
  released: List<Place>?,
  previous: List<Place>? = none,
  is_withdrawn: Bool,
}

fn as_seen(places: [Place]) -> List<(Text, Text)> {
  places.map(it => (Text(it.move.title), Text(it.cue.trim())))
}

fn Model.release(edit self, places: [Place]) {
  if @released is some(was) and as_seen(was) != as_seen(places) { @previous = was }
  @released = places
}

fn Model.is_flagged(self, places: [Place]) -> Bool {
  @is_withdrawn and places.any(it => it.move is :turn)
}

fn joins_up(places: [Place]) -> Bool {
  for i in 1..places.size {
    if places[i - 1].move.leaves != places[i].move.starts_on { return false }
  }

  true
}

// Replaces each of the `lost` turns that joins up on both sides.
fn repaired(places: [Place], lost: [Place], keeps: [Bool]) -> List<Place> {
  var found = List<Place>()
  for i, place in places {
    if lost.first_where(it => it.id == place.id and it.move == place.move) is some(released)
        and joins_up(places[max(i - 1, 0)..min(i + 2, places.size)]) {
      is_dropped = not keeps[place.id % 2] and place.cue == released.cue
      found.push(Place {
        id: place.id,
        move: :right_change,
        cue: if is_dropped or place.cue == " " { "" } else { place.cue },
      })

      found.push(Place { id: place.id, move: :left_change })
    } else {
      found.push(place)
    }
  }

  found
}

fn take_step(edit model: Model, school: School, id: Str, step: Step, new_id: Int) {
  seen = school.seen(id)
  match step {
    :append(move) | :prepend(move) => {
      added = Entry { id: new_id, figure_id: school.figure(move.title).id }
      position = if step is :append(_) { model.draft.size } else { 0 }
      before = seen.value.plan.entries.get(position)?.id
      school.tess.send(Server.drafts.arrange(id, :insert([added], before)))
      model.draft.insert(position, Place { id: new_id, move })
    }
    :add_anew(at) => {
      position = Int(at) % model.draft.size
      entries = seen.value.plan.entries
      added = Entry { ..entries[position], id: new_id }
      school.tess.send(Server.drafts.arrange(id, :insert([added], entries[position].id)))
      school.tess.send(Server.drafts.arrange(id, :remove(entries[position].id)))
      model.draft[position].id = new_id
    }
    :release => {
      is_ready = joins_up(model.draft) and not model.is_flagged(model.draft)
      reply = school.tess.post_call(Server.releases.release(seen))
      expect reply.status() == if is_ready { 200 } else { 400 }
      if is_ready { model.release(copy model.draft) }
    }
    :take_back => {
      school.tess.send(Server.releases.take_back(seen))
      model.released = none
      model.previous = none
    }
    :go_back => if copy model.previous is some(previous) {
      reply = school.tess.post_call(going_back(school.tess, id))
      expect reply.status() == if model.is_flagged(previous) { 400 } else { 200 }
      if not model.is_flagged(previous) {
        model.previous = model.released
        model.released = previous
      }
    }
    :discard => if model.released is some(released) {
      school.tess.send(Server.releases.discard_changes(seen))
      model.draft = released
    }
    :toggle_turn => {
      if model.is_withdrawn {
        school.head.send(Server.syllabus.reinstate(Seen.of(school.figure("Natural Turn"))))
      } else {
        school.withdraw("Natural Turn")
      }

      model.is_withdrawn = not model.is_withdrawn
    }
    :write_cue(at, word) => {
      position = Int(at) % model.draft.size
      model.draft[position].cue = word?.text else ""
      school.write_cue(id, position, model.draft[position].cue)
    }
    :repair(keeps_even, keeps_odd) => repair(edit model, school, id, [keeps_even, keeps_odd])
    :restart => {
      kill()
      start([])
    }
  }
}

fn repair(edit model: Model, school: School, id: Str, keeps: [Bool]) {
  released = model.released else return
  if not model.is_flagged(released) { return }

  lost = released.filter(it => it.move is :turn)
  figure_ids = ["Right Change", "Left Change"].map(name => school.figure(name).id)
  var choices = List<Choice>()
  for i, place in released {
    dropped_cues: List<Int> = if keeps[place.id % 2] { [] } else { [place.id] }
    if place.move is :turn {
      choices.push(Choice { stretch: alone(i), figure_ids, dropped_cues })
    }
  }

  school.tess.send(
    Server.repairs.apply(Seen.of(school.tess.send(Server.routines.open(id))), choices)
  )
  model.release(repaired(released, lost, keeps))
  model.draft = repaired(model.draft, lost, keeps)
}

fn expect_agreement(model: Model, school: School, id: Str) {
  is_release_flagged = model.is_flagged(model.released else [])
  is_flagged = is_release_flagged or model.is_flagged(model.draft)
  var status = Status.draft, student_flags = List<Bool>()
  if model.released is some(released) {
    expect school.released(id) == released.map(it => Text(it.move.title))
    expect school.sam.send(Server.routines.open(id)).plan.entries.map(it => Text(it.cue))
      == released.map(it => it.cue)
    status = if as_seen(released) == as_seen(model.draft) { :released } else { :changed }
    student_flags.push(is_release_flagged)
  }

  expect school.seen(id).value.has_previous == (model.previous is not none)
  if model.previous is some(previous) {
    shown = school.tess.send(Server.releases.previous(id))
    expect shown.danced.map(it => Text(it.name)) == previous.map(it => Text(it.move.title))
    expect shown.plan.entries.map(it => Text(it.cue)) == previous.map(it => it.cue)
  }

  expect school.drafted(id) == model.draft.map(it => Text(it.move.title))
  expect school.seen(id).value.plan.entries.map(it => Text(it.cue)) == model.draft.map(it => it.cue)
  expect school.sam.send(Server.routines.list()).map(it => it.uses_withdrawn) == student_flags
  expect school.tess.send(Server.drafts.list()).map(it => (it.status, it.needs_repair))
    == [(status, is_flagged)]
  expect school.tess.send(Server.repairs.count()) == if is_flagged { 1 } else { 0 }
}

test "a routine agrees with a plain model" (steps: Steps) with scenarios {
  set_time_limit(5m)
  play(() => {
    // It begins in need of repair, with a previous release, which random steps would seldom reach.
    school = open_school()
    id = school.draft("Waltz", ["Natural Turn", "Natural Turn", "Right Change"])
    plan = copy school.seen(id).value.plan
    for turn_id in 0..2 {
      school.tess.send(Server.drafts.arrange(id, :remove(turn_id)))
    }

    school.release(id)
    school.tess.send(Server.drafts.arrange(id, :insert(plan.entries[..2], none)))
    school.tess.send(Server.drafts.arrange(id, :remove(2)))
    for position in 0..2 { school.write_cue(id, position, "smile") }
    school.release(id)
    school.withdraw("Natural Turn")
    turns = List.filled_by(2, i => Place { id: i, move: :turn, cue: "smile" })
    previous: List<Place> = [Place { id: 2, move: :right_change }]
    var model = Model { draft: turns, released: turns, previous, is_withdrawn: true }
    for i, step in steps {
      take_step(edit model, school, id, step, plan.entries.size + i)
      expect_agreement(model, school, id)
    }
  })
}
