// What a coach asks for, and what a runner says about it afterward.
import unicode
import ./calendar { Day }

pub table Effort | label: Str {
  easy           | "Easy"
  hard           | "Hard"
}

// `usual_effort` only fills in the coach's form. Any kind of workout can be hard or easy.
pub table Kind | label: Str       | usual_effort: Effort {
  easy_run     | "Easy run"       | :easy
  long_run     | "Long run"       | :hard
  intervals    | "Intervals"      | :hard
  tempo        | "Tempo"          | :hard
  hills        | "Hills"          | :hard
  recovery     | "Recovery"       | :easy
  strength     | "Strength"       | :easy
  cross_train  | "Cross-training" | :easy
}

// A form shows the message that follows each `where`.
pub type Title = Text
  where not unicode.trim(it).is_empty() and it.char_count() <= 60,
    "Enter a title of up to 60 characters."

pub type Note = Text where it.char_count() <= 500, "Keep this to 500 characters."
pub type Minutes = Int where 1 <= it <= 1_440, "Enter from 1 to 1,440 minutes."

// The days that a workout may fall on, in any order.
pub type Weekdays = List<Day> where 1 <= it.size <= 7, "Choose at least one day."

pub data Details {
  kind: Kind,
  effort: Effort,
  title: Title,
  minutes: Minutes,
  notes: Note = "",
  days: Weekdays = [0, 1, 2, 3, 4, 5, 6],
}

pub data Workout { key id: Text, details: Details }

pub fn Workout.is_hard(self) -> Bool { @details.effort == :hard }

// A workout as it was when its day ended without it.
pub data Miss { workout_id: Text, title: Title, kind: Kind, effort: Effort }

pub fn Workout.as_miss(self) -> Miss {
  claim result.workout_id == @id and result.title == @details.title
  claim result.kind == @details.kind and result.effort == @details.effort

  Miss { workout_id: @id, title: @details.title, kind: @details.kind, effort: @details.effort }
}

pub table Feeling | label: Str {
  great           | "Great"
  fine            | "Fine"
  tough           | "Tough"
}

pub data Report { minutes: Minutes, feeling: Feeling, comment: Note = "" }
