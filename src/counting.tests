// What a student hears while a routine is counted out.
import test_tabs { BrowserTab, css }
import server/scenarios { becomes_true, wait }
import ../site/src/metronome { Metronome }
import ./main { play }
import ./releases
import ./school { School, open_sample_school }

with scenarios, test_tabs, Metronome = Listener {}

type Listener {}

Listener is Metronome {
  fn click(self, _is_downbeat: Bool) {}
}

fn clicks_in(time: Duration) -> Int {
  before = Metronome.click.calls.size
  wait(time)
  Metronome.click.calls.size - before
}

// Sam has Silver Medal Waltz open, whose id is returned too.
fn at_the_waltz() -> (School, Text, BrowserTab) {
  school = open_sample_school()
  id = school.routine("Silver Medal Waltz")
  tab = school.sam.open_tab("/routines/{id}")
  (school, id, tab)
}

// Starts a count of a beat a second, and waits until it's between two beats.
fn count_in(tab: BrowserTab) {
  tab.type("Tempo", "60")
  tab.click("Count me in")
  wait(500ms)
}

test "a count clicks once a beat, and marks each bar, until it's muted or stopped" {
  play(() => {
    (_, _, tab) = at_the_waltz()
    count_in(tab)
    expect clicks_in(3s) == 3
    expect Metronome.click.calls.map(it => it.args.is_downbeat) == [true, false, false, true]
    tab.click(each("Stop", "Click on each beat"))
    expect clicks_in(5s) == 0
  })
}

test "leaving the routine ends its count, and so does signing out" {
  play(() => {
    (_, _, tab) = at_the_waltz()
    count_in(tab)
    tab.click("Wing")
    expect clicks_in(5s) == 0
    tab.back()
    expect clicks_in(5s) == 0
    count_in(tab)
    expect clicks_in(5s) == 5
    tab.click("Stop")
    expect clicks_in(5s) == 0

    count_in(tab)
    tab.click("Sign out")
    expect clicks_in(5s) == 0
  })
}

test "a count goes on through an edit, and ends with a release or with being taken back" {
  play(() => {
    (school, id, tab) = at_the_waltz()
    count_in(tab)
    school.write_cue(id, 0, "Rise")
    expect clicks_in(5s) == 5
    school.release(id)
    expect becomes_true(15s, () => tab.texts(css(".cue")) == ["Rise"])
    expect clicks_in(5s) == 0 and tab.is_visible("Count me in")

    count_in(tab)
    school.head.send(Server.releases.take_back(school.seen(id)))
    expect becomes_true(15s, () => tab.count(css(".sheet")) == 0)
    expect clicks_in(5s) == 0
  })
}
