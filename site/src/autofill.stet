// Choosing a workout's kind fills in its effort and its title, unless those are the coach's own.
import editing { Draft }
import unicode
import ../../share/training { Details }

// What has happened in one open form.
pub type Autofill {
  is_effort_chosen: Bool,
  was_title_typed: Bool = false,
  filled_title: Text? = none,  // until it's typed over
}

// `saved` is none for a new workout. A saved effort was chosen if it isn't its kind's usual one.
pub fn Autofill.at_opening(saved: read Details?) -> Autofill {
  Autofill { is_effort_chosen: saved?.effort != saved?.kind.usual_effort }
}

pub fn Autofill.note_chosen_effort(edit self) { @is_effort_chosen = true }

pub fn Autofill.note_typed_title(edit self) {
  @was_title_typed = true
  @filled_title = none
}

// `saved` is as it's saved now, since a draft takes a title that someone else saves meanwhile.
pub fn Autofill.follow_kind(edit self, edit draft: Draft<Details>, saved: read Details?) {
  kind = draft.kind.value() else return
  if not @is_effort_chosen { draft.effort.set(kind.usual_effort) }
  if @whose_title(draft.title.text(), saved) is :coach { return }
  draft.title.set(kind.label)
  @filled_title = kind.label
}

type Owner = nobody | kind | coach

// The first line that applies decides.
fn Autofill.whose_title(self, title: Str, saved: read Details?) -> Owner {
  if unicode.trim(title).is_empty() { return :nobody }
  if title == @filled_title { return :kind }
  if @was_title_typed { return :coach }

  // Nothing has been typed, so it's the one that a new workout starts with, or the saved one.
  details = saved else return :kind
  if title == details.title and title == details.kind.label { :kind } else { :coach }
}
