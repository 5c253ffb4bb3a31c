import test_tabs { css }
import server/scenarios
import ./drafts
import ./main { play }
import ./releases
import ./school { open_school }

with scenarios

test "a star puts a routine on that person's practice list, and nobody else's" with test_tabs {
  play(() => {
    school = open_school()
    school.release(school.draft("First Waltz", ["Whisk"]))
    school.release(school.draft("Second Waltz", ["Chassé"]))
    tab = school.sam.open_tab("/")
    tab.click("Practice Second Waltz")
    tab.reload()
    expect tab.texts(css("h2, h3"))
      == ["Your practice list", "Second Waltz", "Other routines", "First Waltz"]
    expect school.tess.send(Server.practice.list()).is_empty()
    tab.click("Practice Second Waltz")
    expect tab.texts(css("h2, h3")) == ["Released routines", "First Waltz", "Second Waltz"]
  })
}

test "a star waits while its routine is taken back, and doesn't stop it being deleted" {
  play(() => {
    school = open_school()
    id = school.draft("First Waltz", ["Whisk"])
    starring = Server.practice.set_starred(id, true)
    expect school.sam.send(starring) fails e and e.kind is :not_found
    school.release(id)
    school.sam.send(starring)
    school.tess.send(Server.releases.take_back(school.seen(id)))
    expect school.sam.send(Server.practice.list()).is_empty()
    school.release(id)
    expect school.sam.send(Server.practice.list()) == [id]
    school.tess.send(Server.drafts.delete(school.seen(id)))
    expect school.sam.send(Server.practice.list()).is_empty()
  })
}
