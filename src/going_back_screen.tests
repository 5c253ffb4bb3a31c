// Going back to the previous release, in the builder.
import calls { Edit, Seen }
import test_tabs { BrowserTab, css }
import server/scenarios { becomes_true, wait }
import ../share/plans { Heading }
import ./drafts
import ./main { play }
import ./people { invited }
import ./practice
import ./releases
import ./school { School, first_steps }

with scenarios, test_tabs

const offer = "Go back to the previous release"
const question = css("dialog[open]")
const asked_figures = css("dialog[open] li")
const status = css("hgroup .status")

fn ask(tab: BrowserTab) {
  tab.click("More")
  tab.click(offer)
}

fn is_offered(tab: BrowserTab, id: Str) -> Bool {
  tab.visit("/builder/{id}")
  tab.click("More")
  expect tab.is_visible("Delete")
  tab.is_visible(offer)
}

test "no routine in the sample offers to go back" {
  play(() => {
    (school, _) = first_steps()
    (tab, listed) = (school.tess.open_tab("/"), school.tess.send(Server.drafts.list()))
    expect listed.map(it => is_offered(tab, it.summary.id)) == [false, false, false, false]
  })
}

test "a teacher is shown the previous release, goes back to it, and then undoes that" {
  play(() => {
    (school, id) = first_steps()
    school.sam.send(Server.practice.set_starred(id, true))
    (heading, figures) = (copy school.seen(id).value.plan.heading, school.released(id))
    wait(48h)
    renaming = Edit.of(heading, Heading { title: "Second Steps Waltz" })
    _ = school.tess.send(Server.drafts.set_heading(id, renaming))
    school.append(id, ["Natural Turn"])
    school.write_cue(id, 6, "Big finish")
    school.release(id)
    before = school.seen(id).value

    tab = school.tess.open_tab("/builder/{id}")
    ask(tab)
    expect tab.texts(css("dialog[open] :is(h3, .level)")) == ["First Steps Waltz", "Bronze"]
    expect tab.texts(asked_figures) == figures
    expect tab.has_text(question, "Waltz · 6 figures · 24 beats · 8 bars")
    expect tab.has_text(question, "Released on Mar 1, 2027")
    tab.click("Cancel")
    expect tab.count(question) == 0 and school.seen(id).value == before

    wait(24h)
    ask(tab)
    tab.click("Go back")
    expect tab.count(question) == 0 and school.seen(id).value.plan == before.plan
    expect tab.texts(css("h1")) == ["Second Steps Waltz"]
    expect tab.texts(status) == ["Changed since release"]
    student = school.sam.open_tab("/routines/{id}")
    expect student.texts(css("h1, .note")) == ["First Steps Waltz", heading.note]
    expect student.texts(css(".figure-name")) == figures and student.count(css(".cue")) == 0
    expect student.screen().contains("Released on Mar 4, 2027")
    expect school.sam.send(Server.practice.list()) == [id]

    ask(tab)
    expect tab.has_text(question, "Released on Mar 3, 2027")
    tab.click("Go back")
    expect tab.texts(status) == ["Released"]
    student.reload()
    expect student.texts(css("h1, .note, .cue")) == ["Second Steps Waltz", "Big finish"]
    expect student.is_visible("Waltz · 7 figures · 30 beats · 10 bars")
  })
}

test "the question stays as it was asked, and is refused after a release in another tab" {
  play(() => {
    (school, id) = first_steps()
    school.lengthen(id)
    tab = school.tess.open_tab("/builder/{id}")
    ask(tab)
    school.lengthen(id)
    expect becomes_true(15s, () => tab.has_text(css("hgroup"), "8 figures"))
    expect tab.count(asked_figures) == 6
    for _ in 0..2 {
      tab.click("Go back")
      expect tab.has_text(question, "has been released again since you were asked")
      expect school.length(id) == (8, 36)
    }

    tab.click("Cancel")
    ask(tab)
    expect tab.count(asked_figures) == 7 and not tab.has_text(question, "released again")
    tab.click("Go back")
    expect school.length(id) == (7, 30)

    // Going back was their own change, so it doesn't stop their next decision.
    tab.click("Release changes")
    expect school.length(id) == (8, 36)
  })
}

test "a copy starts with no way back, and only its teacher or a head teacher can use one" {
  play(() => {
    ((sample, original), (tess, _)) = (first_steps(), invited("tess", :teacher))
    sample.lengthen(original)
    (school, id) = (School { ..sample, tess }, tess.send(Server.drafts.start_from(original)))
    school.release(id)
    expect not is_offered(school.tess.open_tab("/"), id)

    school.lengthen(id)
    seen = Seen.of(school.tess.send(Server.releases.previous(id)))
    for (caller, refusal) in [(invited("tom", :teacher).0, 404), (copy school.sam, 403)] {
      expect caller.post_call(Server.releases.previous(id)).status() == refusal
      expect caller.post_call(Server.releases.go_back(seen)).status() == refusal
    }

    expect school.length(id) == (8, 36)
    tab = school.head.open_tab("/builder/{id}")
    ask(tab)
    tab.click("Go back")
    expect school.length(id) == (7, 30) and school.seen(id).value.teacher == "tess"
  })
}

test "there's no way back once a routine has been taken back and released again" {
  play(() => {
    (school, id) = first_steps()
    school.lengthen(id)
    tab = school.tess.open_tab("/")
    expect is_offered(tab, id)
    school.tess.send(Server.releases.take_back(school.seen(id)))
    school.release(id)
    expect not is_offered(tab, id)
  })
}

test "the question marks a withdrawn figure, and the refusal names it" {
  play(() => {
    (school, id) = first_steps()
    school.lengthen(id)
    school.withdraw("Whisk")
    tab = school.tess.open_tab("/builder/{id}")
    ask(tab)
    expect tab.texts(css("dialog[open] li:has(.withdrawn)")) == ["Whisk Withdrawn"]
    tab.click("Go back")
    expect tab.has_text(question, "Whisk has been withdrawn from the syllabus.")
    expect school.length(id) == (7, 30)
  })
}

test "an answer whose reply is lost goes back just once" {
  play(() => {
    (school, id) = first_steps()
    school.lengthen(id)
    tab = school.tess.open_tab("/builder/{id}")
    ask(tab)
    tab.set_network(:lost_reply(1))
    tab.click("Go back")
    expect becomes_true(1m, () => tab.count(question) == 0)
    expect school.length(id) == (6, 24)
  })
}
