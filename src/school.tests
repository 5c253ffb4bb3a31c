// A small school for scenes to begin with, and the steps that they share.
import calls { Edit, ExportCall, Seen }
import server/scenarios { TestClient }
import ../share/figures { Figure, Level }
import ../share/plans { Cue, Entry, Heading, Plan, Title }
import ../share/sketches { left, promenade, right, sketch }
import ./account { signed_in }
import ./drafts { OpenDraft }
import ./people { invited }
import ./releases
import ./routines
import ./sample
import ./syllabus

// Tess is a teacher, and Sam is a student.
pub data School { head: TestClient, tess: TestClient, sam: TestClient }

pub fn open_school() -> School {
  head = signed_in("head")
  waltz = [
    sketch("Natural Turn", right, right, beats: 6),
    sketch("Right Change", right, left),
    sketch("Left Change", left, right),
    sketch("Whisk", left, promenade),
    sketch("Chassé", promenade, right),
    sketch("Weave", promenade, right, beats: 6, level: :silver),
  ]
  for figure in waltz { _ = head.send(Server.syllabus.add(:waltz, figure.details())) }

  School { head, tess: invited("tess", :teacher).0, sam: invited("sam").0 }
}

// The sample's routines are the head teacher's, so here that's who Tess is.
pub fn open_sample_school() -> School {
  head = signed_in("head")
  head.send(Server.sample.load())
  School { head, tess: head, sam: invited("sam").0 }
}

// The sample school, and the id of its First Steps Waltz.
pub fn first_steps() -> (School, Text) {
  school = open_sample_school()
  (copy school, school.routine("First Steps Waltz"))
}

// The id of Tess's routine with this title.
pub fn School.routine(self, title: Str) -> Text {
  listed = @tess.send(Server.drafts.list())
  listed.first_where(it => it.summary.title == title)?.summary.id
    else panic("there's no such routine")
}

pub fn School.figure(self, name: Str) -> Figure {
  listed = @head.send(Server.syllabus.list())
  listed.first_where(it => it.name == name) else panic("there's no such figure")
}

pub fn School.withdraw(self, name: Str) {
  @head.send(Server.syllabus.withdraw(Seen.of(@figure(name)), "It has left the medal tests."))
}

// Has Tess arrange a waltz, and returns its id. Each entry's id is its first position.
pub fn School.draft(self, title: Title, names: [Str], level: Level = :bronze) -> Text {
  id = @tess.send(Server.drafts.start(:waltz, Heading { title, level }))
  entries = List.filled_by(names.size, i => Entry { id: i, figure_id: @figure(names[i]).id })
  @tess.send(Server.drafts.arrange(id, :insert(entries, none)))
  id
}

// Has Tess add these figures at the end of the draft.
pub fn School.append(self, id: Str, names: [Str]) {
  added = plans.new_entries(names.map(name => @figure(name).id))
  @tess.send(Server.drafts.arrange(id, :insert(added, none)))
}

// The draft as this teacher would see it now.
pub fn seen_by(teacher: TestClient, id: Str) -> Seen<OpenDraft> {
  Seen.of(teacher.send(Server.drafts.open(id)))
}

pub fn School.seen(self, id: Str) -> Seen<OpenDraft> { seen_by(@tess, id) }

// The names of the figures in the draft.
pub fn School.drafted(self, id: Str) -> List<Text> {
  plan = @seen(id).value.plan
  names = Map.of(@head.send(Server.syllabus.list()), it => (it.id, it.name))
  plan.entries.map(entry => Text(names.get(entry.figure_id) else panic("there's no such figure")))
}

pub fn School.write_cue(self, id: Str, position: Size, cue: Cue) {
  entry = copy @seen(id).value.plan.entries[position]
  _ = @tess.send(Server.drafts.set_cue(id, entry.id, Edit.of(entry.cue, cue)))
}

// The cues that Sam sees, and then those in the draft, each with its place and its figure.
pub fn School.cues(self, id: Str) -> (List<Text>, List<Text>) {
  (@cues_in(@sam.send(Server.routines.open(id)).plan), @cues_in(@seen(id).value.plan))
}

fn School.cues_in(self, plan: Plan) -> List<Text> {
  names = Map.of(@head.send(Server.syllabus.list()), it => (it.id, it.name))
  var found = List<Text>()
  for i, entry in plan.entries {
    if entry.cue != "" { found.push("{i + 1}. {names[entry.figure_id]}: {entry.cue}") }
  }

  found
}

pub fn School.release(self, id: Str) { @tess.send(Server.releases.release(@seen(id))) }

// The names of the figures that Sam sees.
pub fn School.released(self, id: Str) -> List<Text> {
  @sam.send(Server.routines.open(id)).danced.map(it => Text(it.name))
}

// Releases the draft with a Natural Turn added at its end.
pub fn School.lengthen(self, id: Str) {
  @append(id, ["Natural Turn"])
  @release(id)
}

pub type Version = current | previous

// The figures and the beats that Sam sees, or that going back offers Tess.
pub fn School.length(self, id: Str, of: Version = :current) -> (Int, Int) {
  danced = match of {
    :current => @sam.send(Server.routines.open(id)).danced
    :previous => @tess.send(Server.releases.previous(id)).danced
  }

  (danced.size, danced.sum(it => it.pattern.beats))
}

// The teacher is asked now, and this is their answer.
pub fn going_back(teacher: TestClient, id: Str) -> ExportCall<()> {
  Server.releases.go_back(Seen.of(teacher.send(Server.releases.previous(id))))
}

pub fn go_back(teacher: TestClient, id: Str) { teacher.send(going_back(teacher, id)) }
