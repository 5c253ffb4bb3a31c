// What the server saves. Rows are held in memory, and each change is synced to a log on disk
// before the reply is sent.
part rules

import unicode
import server/members
import server/private_rows { Private }
import server/saved_state
import server/store
import ../share/figures { Dance, Details, Figure, Pattern, Stance, Withdrawal }
import ../share/plans { Plan }
import ../share/versions
import ./roles { Role }

// A form shows the message that follows each `where`.
pub type UserName = Text
  where not it.is_blank() and it.char_count() <= 100, "Enter a name of up to 100 characters."

pub data SavedFigure { dance: Dance, details: Details, withdrawal: Withdrawal? = none }

pub fn SavedFigure.with_id(self, id: Str) -> Figure {
  Details { name, pattern, timing, note } = @details
  Figure { id, dance: @dance, name, pattern, timing, note, withdrawal: @withdrawal }
}

pub data FigureIndexes { name: store.Index<(Text, Text)> }

pub FigureIndexes is store.Indexes<Text, SavedFigure> {
  fn add_keys(edit self, _id: Text, figure: SavedFigure) {
    @name.add_unique(name_key(figure.dance, figure.details.name))
  }
}

// Two dances may each have a Whisk, but one can't have both a Whisk and a "whisk".
pub fn name_key(dance: Dance, name: Str) -> (Text, Text) { (dance.name, unicode.name_key(name)) }

pub data SavedDraft { plan: Plan, edited_at: Moment }

// What the students see of a routine.
pub data Release { plan: Plan, released_at: Moment }

// An invitation that hasn't been accepted. Its sender is whoever last sent it or changed its role,
// and `rank` is that role's.
pub data SavedInvitation { sender_id: Text, rank: Int }

pub type State {
  // By user id. Show these to others, and not email addresses.
  pub names: store.Table<Text, UserName> = store.Table(),
  // By routine id. A draft's owner is the routine's teacher.
  pub drafts: store.Table<Text, Private<SavedDraft>> = store.Table(),
  // By routine id. Other modules can only change it through `publish` and `unpublish`.
  pub readonly releases: store.Table<Text, Release> = store.Table(),
  // When a routine was put on a practice list, by its id and the user's.
  pub stars: store.Table<(Text, Text), Moment> = store.Table(),
  pub figures: store.Table<Text, SavedFigure, store.InMemory, FigureIndexes> = store.Table(),
  // By the invited user's id. One that was sent before senders were recorded has no row.
  pub invitations: store.Table<Text, SavedInvitation> = store.Table(),
  // By routine id, the last different version that students saw. It changes along with `releases`.
  pub previous_releases: store.Table<Text, Release> = store.Table(),
}

pub State is store.Tables

// Returns the new routine's id. Its teacher is whoever is making the change.
pub fn State.add_draft(edit self, edit tx: saved_state.Tx, take plan: Plan) -> Text {
  id = tx.new_id()
  @drafts.insert(id, Private(tx.user_id, SavedDraft { plan, edited_at: tx.now }))
  id
}

pub fn State.save_draft(edit self, id: Str, teacher_id: Str, take plan: Plan, now: Moment) {
  @drafts.put(id, Private(teacher_id, SavedDraft { plan, edited_at: now }))
}

// Whether nothing has changed since `was` but what's inside this one draft.
pub spec fn State.has_only_edited(self, was: State, id: Str) -> Bool {
  identical(self, State { ..was, drafts: @drafts }) and every other: Text {
    @drafts.row(other)?.owner == was.drafts.row(other)?.owner
      and (other == id or identical(@drafts.row(other), was.drafts.row(other)))
  }
}

// Whether nothing has changed since `was` but that this figure has been saved.
pub spec fn State.has_only_saved(self, was: State, id: Str, figure: SavedFigure) -> Bool {
  identical(self, State { ..was, figures: @figures })
    and @figures.differs_only_at(was.figures, id)
    and @figures.row(id) == figure
}

// Whether nothing has changed since `was` but this routine's release and its previous one.
pub spec fn State.has_only_released(self, was: State, id: Str) -> Bool {
  identical(self, State { ..was, releases: @releases, previous_releases: @previous_releases })
    and @releases.differs_only_at(was.releases, id)
    and @previous_releases.differs_only_at(was.previous_releases, id)
}

// main.stet lists the only callers of this and of `unpublish`.
pub fn State.publish(edit self, id: Str, take plan: Plan, now: Moment) {
  if @releases.get(id) is some(replaced) and not versions.are_same(replaced.plan, plan) {
    @previous_releases.put(id, replaced)
  }

  @releases.put(id, Release { plan, released_at: now })
}

pub fn State.unpublish(edit self, id: Str) {
  @releases.remove(id)
  @previous_releases.remove(id)
}

pub fn State.teacher_of(self, routine_id: Str) -> Text {
  @drafts.get(routine_id)?.owner else panic("every release has a draft")
}

pub spec fn State.figure(self, id: Str) -> Figure? { @figures.row(id)?.with_id(id) }

// Whether this has every saved figure, and no other.
pub spec fn State.is_syllabus(self, listed: [Figure]) -> Bool {
  every figure: Figure { listed.has(figure) == (@figure(figure.id) == figure) }
}

// Whether these are the plan's figures, in order and as the syllabus has them now.
pub spec fn State.are_figures_of(self, plan: Plan, danced: [Figure]) -> Bool {
  danced.size == plan.entries.size
    and every i in 0..danced.size { danced[i] == @figure(plan.entries[i].figure_id) }
}

pub fn State.figures_in(self, plan: Plan) -> List<Figure> {
  claim @are_figures_of(plan, result)

  plan.entries.map(entry => {
    saved = @figures.get(entry.figure_id) else panic("a figure is never deleted")
    saved.with_id(entry.figure_id)
  })
}

// Every list gets its flags from this. None is saved, so none can be missed or left behind.
pub fn State.needs_repair(self, plan: Plan) -> Bool {
  claim result == @uses_withdrawn(plan)

  plan.entries.any(entry => @figures.read(entry.figure_id, it => it.withdrawal is not none) == true)
}

pub spec fn State.uses_withdrawn(self, plan: Plan?) -> Bool {
  plan is some(it) and any entry in it.entries { @is_withdrawn(entry.figure_id) }
}

pub spec fn State.is_withdrawn(self, figure_id: Str) -> Bool {
  @figures.row(figure_id)?.withdrawal is not none
}

pub fn State.is_in_a_release(self, figure_id: Str) -> Bool {
  @releases.all().values().any(release => release.plan.has_figure(figure_id))
}

pub const database = saved_state.Database<State>.new()

// Users sign in with an email address that they've shown is theirs. Their session is in a cookie.
pub const store_options: saved_state.Options = saved_state.Options {
  members: members.Options {
    token_transport: :cookie,
    names: :confirmed_emails,
    // So that a head teacher who leaves can be removed by another.
    top_role: Role.head.rank(),
  },
}
