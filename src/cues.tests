// What becomes of a withdrawn figure's cue when it's replaced.
import calls { Edit, Seen }
import test_tabs { BrowserTab, css }
import server/scenarios { wait }
import ../share/plans { Cue, Plan }
import ./account { joined, signed_in }
import ./drafts
import ./main { play }
import ./routines
import ./sample
import ./school { School }
import ./syllabus

with scenarios, test_tabs

const corner = "Start in the corner"
const music = "Wait for the music"
const pair = "Left Closed Change, then Reverse Corté"

// Releases the sample's First Steps Waltz with a cue on its Reverse Turn, and withdraws that. The
// sample's routines are the head teacher's own.
fn damaged_sample() -> (School, Text) {
  head = signed_in("head")
  head.send(Server.sample.load())
  school = School { head, tess: head, sam: joined("sam") }
  listed = head.send(Server.drafts.list())
  waltz = listed.first_where(it => it.summary.title == "First Steps Waltz") else panic("not listed")
  write_cue(school, waltz.summary.id, 2, corner)
  school.release(waltz.summary.id)
  school.withdraw("Reverse Turn")
  (school, waltz.summary.id)
}

fn write_cue(school: School, id: Str, position: Size, cue: Cue) {
  entry = copy school.seen(id).value.plan.entries[position]
  _ = school.tess.send(Server.drafts.set_cue(id, entry.id, Edit.of(entry.cue, cue)))
}

// The cues that the students see, and then those in the draft.
fn cues(school: School, id: Str) -> (List<Text>, List<Text>) {
  released = school.sam.send(Server.routines.open(id))
  (cues_in(school, released.plan), cues_in(school, school.seen(id).value.plan))
}

fn cues_in(school: School, plan: Plan) -> List<Text> {
  names = Map.of(school.head.send(Server.syllabus.list()), it => (it.id, it.name))
  var found = List<Text>()
  for i, entry in plan.entries {
    if entry.cue != "" { found.push("{i + 1}. {names[entry.figure_id]}: {entry.cue}") }
  }

  found
}

fn repair_first_steps(tab: BrowserTab) {
  tab.click(css("[aria-label='First Steps Waltz'] .passage-name", text: pair))
  tab.click(css("[aria-label='First Steps Waltz'] button", text: "Repair and release"))
}

test "a repair moves the cue to the first new figure, in the release and the draft" {
  play(() => {
    (school, id) = damaged_sample()
    repair_first_steps(school.tess.open_tab("/repairs"))
    kept: List<Text> = ["3. Left Closed Change: {corner}"]
    expect cues(school, id) == (kept, kept)
  })
}

test "replacing a figure in the builder moves its cue, and changes nothing for students" {
  play(() => {
    (school, id) = damaged_sample()
    school.tess.open_tab("/builder/{id}").click("Replace it with {pair}")
    expect cues(school, id) == (["3. Reverse Turn: {corner}"], ["3. Left Closed Change: {corner}"])
    tab = school.sam.open_tab("/routines/{id}")
    expect tab.texts(css("li:nth-child(3) :is(.withdrawn, .cue)")) == ["Reverse Turn", corner]
  })
}

test "the builder moves a cue that was saved after its screen was drawn" {
  play(() => {
    (school, id) = damaged_sample()
    tab = school.tess.open_tab("/builder/{id}")
    tab.set_network(:late_request(2s))
    tab.click("Replace it with {pair}")
    write_cue(school, id, 2, music)
    wait(5s)
    expect cues(school, id).1 == ["3. Left Closed Change: {music}"]
  })
}
