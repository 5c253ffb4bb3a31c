// Which drafts and releases count as the same version.
import calls { Edit }
import server/scenarios { kill, start }
import ../share/plans { Heading }
import ./drafts
import ./going_back { first_steps, going_back, lengthen }
import ./main { play }
import ./releases
import ./school { School }
import ./routines

with scenarios

// The figures and the beats of the version that going back offers.
fn offered(school: School, id: Str) -> (Int, Int) {
  danced = school.tess.send(Server.releases.previous(id)).danced
  (danced.size, danced.sum(it => it.pattern.beats))
}

test "releasing stray spaces keeps the previous release, and saves them as they were typed" {
  play(() => {
    (school, id) = first_steps()
    lengthen(school, id)
    school.write_cue(id, 0, " ")
    heading = copy school.seen(id).value.plan.heading
    spaced = Heading { ..heading, title: "{heading.title} ", note: "{heading.note} " }
    _ = school.tess.send(Server.drafts.set_heading(id, Edit.of(heading, spaced)))
    school.release(id)
    kill()
    start([])
    expect offered(school, id) == (6, 24)
    released = school.sam.send(Server.routines.open(id)).plan
    expect released.heading == spaced and released.entries[0].cue == " "
  })
}

test "a space after a cue makes no new version, but a change of capitals does" {
  play(() => {
    (school, id) = first_steps()
    school.write_cue(id, 0, "Rise")
    school.release(id)
    lengthen(school, id)
    school.write_cue(id, 0, "Rise ")
    if each(false, true) {
      school.release(id)
      expect offered(school, id) == (6, 24)
      return
    }

    school.write_cue(id, 0, "rise")
    school.release(id)
    expect offered(school, id) == (7, 30)
    school.tess.send(going_back(school, id))
    expect school.cues(id).0 == ["1. Natural Turn: Rise"]
  })
}
