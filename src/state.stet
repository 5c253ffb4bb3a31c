// What the server saves, and the rules that it follows. Rows are held in memory, and each change is
// synced to a log on disk before the reply is sent.
import unicode
import server/members
import server/private_rows { Private }
import server/saved_state
import server/store
import ../share/figures { Dance, Details, Figure, Withdrawal }
import ../share/plans { Plan }
import ./roles { Role }

// A form shows the message that follows each `where`.
pub type UserName = Text
  where not it.is_blank() and it.char_count() <= 100, "Enter a name of up to 100 characters."

pub data SavedFigure { dance: Dance, details: Details, withdrawal: Withdrawal? = none }

pub fn SavedFigure.with_id(self, id: Str) -> Figure {
  Details { name, pattern, timing, note } = @details
  Figure { id, dance: @dance, name, pattern, timing, note, withdrawal: @withdrawal }
}

pub data FigureIndexes { name: store.Index<(Text, Text)> }

pub FigureIndexes is store.Indexes<Text, SavedFigure> {
  fn add_keys(edit self, _id: Text, figure: SavedFigure) {
    @name.add_unique(name_key(figure.dance, figure.details.name))
  }
}

// Two dances may each have a Whisk, but one can't have both a Whisk and a "whisk".
pub fn name_key(dance: Dance, name: Str) -> (Text, Text) { (dance.name, unicode.name_key(name)) }

pub data SavedDraft { plan: Plan, edited_at: Moment }

pub type State {
  // By user id. Show these to others, and not email addresses.
  pub names: store.Table<Text, UserName> = store.Table(),
  // by id
  // By routine id. A draft's owner is the routine's teacher.
  pub drafts: store.Table<Text, Private<SavedDraft>> = store.Table(),
  pub figures: store.Table<Text, SavedFigure, store.InMemory, FigureIndexes> = store.Table(),
}

pub State is store.Tables

// Returns the new routine's id. Its teacher is whoever is making the change.
pub fn State.add_draft(edit self, edit tx: saved_state.Tx, take plan: Plan) -> Text {
  id = tx.new_id()
  @drafts.insert(id, Private(tx.user_id, SavedDraft { plan, edited_at: tx.now }))
  id
}

pub fn State.save_draft(edit self, id: Str, teacher_id: Str, take plan: Plan, now: Moment) {
  @drafts.put(id, Private(teacher_id, SavedDraft { plan, edited_at: now }))
}

pub const database = saved_state.Database<State>.new()

// Users sign in with an email address that they've shown is theirs. Their session is in a cookie.
pub const store_options: saved_state.Options = saved_state.Options {
  members: members.Options {
    token_transport: :cookie,
    names: :confirmed_emails,
    // So that a head teacher who leaves can be removed by another.
    top_role: Role.head.rank(),
  },
}

pub State is saved_state.Stored {
  keeps_members = true
  keeps_jobs = true
  staff_role = Role.teacher.rank()  // The lowest rank for an export that takes `Staff`.

  // This runs after every change, whichever mutation, job or sign-up made it. If a rule is broken,
  // nothing is saved.
  fn rules(before: State, after: State, edit tx: saved_state.Tx) {
    State { names, figures, drafts } = after

    only_own_name = names.all_changes(before.names, (member_id, _, _) => member_id == tx.user_id)
    tx.guard_rule(
      "only a teacher can set someone else's name",
      only_own_name or tx.role >= Role.teacher.rank(),
    )

    is_head = tx.role >= Role.head.rank()
    kept_syllabus = tx.keeps_rule(
      "only a head teacher changes the syllabus",
      figures.all_changes(before.figures, (_, _, _) => is_head),
    )
    proved require kept_syllabus

    figures_stay = figures.all_changes(before.figures, (_, old_figure, new_figure) => {
      old_figure is none or new_figure?.dance == old_figure?.dance
    })

    kept_figures =
      tx.keeps_rule("a figure is never deleted, or moved to another dance", figures_stay)
    proved require kept_figures

    own_drafts = drafts.all_changes(before.drafts, (_, old_draft, new_draft) => {
      may_change(tx, old_draft?.owner) and may_change(tx, new_draft?.owner)
    })

    kept_drafts = tx.keeps_rule("only its teacher or a head teacher changes a draft", own_drafts)
    proved require kept_drafts
  }
}

// `teacher_id` is none for a row that doesn't exist yet, or no longer does.
fn may_change(tx: saved_state.Tx, teacher_id: Str?) -> Bool {
  teacher_id is none
    or tx.role >= Role.head.rank()
    or (tx.role >= Role.teacher.rank() and teacher_id == tx.user_id)
}
