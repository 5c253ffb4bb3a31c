// What a student hears while a routine is counted out.
import test_tabs { BrowserTab, css }
import server/scenarios { becomes_true, wait }
import ../site/src/metronome { Metronome }
import ./account { sign_in_by_form }
import ./main { play }
import ./people { id_of }
import ./releases
import ./school { School, going_back, open_sample_school }

with scenarios, test_tabs, Metronome = Listener {}

type Listener {}

Listener is Metronome {
  fn click(self, _is_downbeat: Bool) {}
}

fn clicks_in(time: Duration) -> Int {
  before = Metronome.click.calls.size
  wait(time)
  Metronome.click.calls.size - before
}

// Sam has Silver Medal Waltz open, whose id is returned too.
fn at_the_waltz() -> (School, Text, BrowserTab) {
  school = open_sample_school()
  id = school.routine("Silver Medal Waltz")
  tab = school.sam.open_tab("/routines/{id}")
  (school, id, tab)
}

// Starts a count of a beat a second, and waits until it's between two beats.
fn count_in(tab: BrowserTab) {
  tab.type("Tempo", "60")
  tab.click("Count me in")
  wait(500ms)
}

test "a count clicks once a beat, and marks each bar, until it's muted or stopped" {
  play(() => {
    (_, _, tab) = at_the_waltz()
    count_in(tab)
    expect clicks_in(3s) == 3
    expect Metronome.click.calls.map(it => it.args.is_downbeat) == [true, false, false, true]
    tab.click(each("Stop", "Click on each beat"))
    expect clicks_in(5s) == 0
  })
}

test "leaving the routine ends its count, and so does signing out" {
  play(() => {
    (_, _, tab) = at_the_waltz()
    count_in(tab)
    tab.click("Wing")
    expect clicks_in(5s) == 0
    tab.back()
    expect clicks_in(5s) == 0
    count_in(tab)
    expect clicks_in(5s) == 5
    tab.click("Stop")
    expect clicks_in(5s) == 0

    count_in(tab)
    tab.click("Sign out")
    expect clicks_in(5s) == 0
  })
}

test "a count goes on through an edit, and ends with a release or with being taken back" {
  play(() => {
    (school, id, tab) = at_the_waltz()
    count_in(tab)
    school.write_cue(id, 0, "Rise")
    expect clicks_in(5s) == 5
    school.release(id)
    expect becomes_true(15s, () => tab.texts(css(".cue")) == ["Rise"])
    expect clicks_in(5s) == 0 and tab.is_visible("Count me in")

    count_in(tab)
    school.head.send(Server.releases.take_back(school.seen(id)))
    expect becomes_true(15s, () => tab.count(css(".sheet")) == 0)
    expect clicks_in(5s) == 0
  })
}

// ## Whatever happens

type Event =
  | press
  | edit_draft
  | release_another
  | hide_tab
  | open_figure
  | open_list
  | reload
  | release
  | go_back
  | take_back
  | end_session
  | sign_out
  | sign_out_elsewhere

// At a beat a second, the routine outlasts this many.
type Events = List<Event> where it.size <= 4

// Returns whether the routine stayed on the screen, as the same release. Either way, it's there
// afterwards.
fn happen(event: Event, school: School, id: Str, tab: BrowserTab) -> Bool {
  match event {
    :press => tab.click(css("#count-along button"))
    :edit_draft => school.write_cue(id, 0, "Rise")
    :release_another => school.release(school.routine("First Steps Waltz"))
    :hide_tab => {
      tab.hide()
      wait(1s)
      tab.show()
    }
    :open_figure | :open_list => {
      tab.click(if event is :open_figure { "Wing" } else { "All routines" })
      expect_silence(tab)
      tab.back()
    }
    :reload => tab.reload()
    :release => school.release(id)
    :go_back => {
      for cue in ["Sway", "Lower"] {
        school.write_cue(id, 1, cue)
        school.release(id)
      }

      school.head.send(going_back(school.tess, id))
    }
    :take_back => {
      school.head.send(Server.releases.take_back(school.seen(id)))
      expect_silence(tab)
      school.release(id)
    }
    :end_session => {
      sam_id = id_of(school.head, "sam")
      _ = school.head.send(Server.people.set_disabled(sam_id, true))
      expect_silence(tab)
      _ = school.head.send(Server.people.set_disabled(sam_id, false))
      sign_in_by_form(tab, "sam", "a-password")
    }
    :sign_out | :sign_out_elsewhere => {
      // On a slow line, the page is blank for a while before it loads again.
      leaving = if event is :sign_out { tab } else { school.sam.open_tab("/") }
      leaving.set_network(:late_request(4s))
      leaving.click("Sign out")
      expect clicks_in(6s) == 0
      leaving.set_network(:ok)
      if event is :sign_out_elsewhere { leaving.close() }
      sign_in_by_form(tab, "sam", "a-password")
      tab.visit("/routines/{id}")
    }
  }

  expect becomes_true(15s, () => tab.is_visible(css(".sheet")))
  event is :press | :edit_draft | :release_another | :hide_tab
}

fn expect_silence(tab: BrowserTab) {
  expect becomes_true(15s, () => not tab.is_visible("Stop") and not tab.is_visible("Count me in"))
  expect clicks_in(2s) == 0
}

fn listen_through(events: [Event]) {
  (school, id, tab) = at_the_waltz()
  count_in(tab)
  var is_counting = true
  for event in events {
    if event is :press {
      tab.type("Tempo", "60")
      is_counting = not is_counting
    }

    if not happen(event, school, id, tab) { is_counting = false }
    wait(1500ms)
    expect tab.texts(css("#count-along button"))
      == [if is_counting { "Stop" } else { "Count me in" }]
    expect clicks_in(2s) == if is_counting { 2 } else { 0 }
    expect is_counting or tab.count(css(".lit")) == 0
  }
}

test "each way of losing the routine ends its count, and nothing else does but Stop" {
  play(() => listen_through([Event.all[each(0..Event.all.size)], :press, :press]))
}

test "there's one click a beat while Stop is offered, and otherwise none" (events: Events) {
  set_time_limit(5m)
  play(() => listen_through(events))
}
