// Copying a week's workouts to a week that has none, so that a coach needn't type them again.
import calls
import icons { Icon }
import text_search
import unicode
import widgets/combobox
import widgets/dialog
import widgets/toasts
import ../../share/calendar { Monday }
import ../../share/shown_week { ShownWeek }
import ../../src/coaching
import ../../src/squad { Runner }
import ../../src/weeks
import ./words

pub view CopyFromWeekBefore(week: ShownWeek, previous: Monday) {
  live source = Server.weeks.of_runner(week.runner_id, previous)

  if @source is some(earlier) and not earlier.entries.is_empty() {
    <button
      on.click={
        await Server.coaching.copy_week(week.runner_id, previous, [week.runner_id], week.monday)
      }
    >
      <Icon name={icons.copy_icon}/>
      "Copy {earlier.entries.size.with_noun("workout", "workouts")} from the week before"
    </button>
  }
}

pub view CopyDialog(week: ShownWeek, email: Str, on.close) {
  var chosen: List<combobox.Option> = [option_for(week.runner_id, week.runner_name, email)]
  var search = ""
  live runners = Server.squad.runners()
  live emails = Server.squad.emails()
  live options = options_matching(@search, @runners, @emails)

  <dialog.AlertDialog aria-label="Copy these workouts" on.close={on.close()}>
    <form
      on.submit={
        if not unicode.trim(@search).is_empty() {
          fail calls.invalid("Pick the runner from the list, or clear the text.")
        }

        // allow(unchecked-edit): A copy only fills an empty week, so it replaces nothing.
        await Server.coaching.copy_week(week.runner_id, week.monday, form)
        toasts.show("Copied to {@chosen.size.with_noun("runner", "runners")}.", kind: :success)
        on.close()
      }
    >
      <h2>"Copy these workouts"</h2>
      <div class="stack" style.gap="0.375rem">
        <label for="copy-to">"To whom"</label>
        <combobox.MultiSelect
          id="copy-to"
          name="to_runners"
          chosen={@chosen}
          options={@options}
          on.search={@search = value}
          on.change={@chosen = value}
        >
          view row(option) { <NameAndEmail option={option}/> }
          view chip(option) { <NameAndEmail option={option}/> }
        </combobox.MultiSelect>
      </div>
      <div><label>"For which week" <WeekSelect week={week}/></label></div>
      <footer>
        <button type="button" on.click={on.close()}>"Cancel"</button>
        <button class="primary">"Copy"</button>
      </footer>
    </form>
  </dialog.AlertDialog>
}

// An Option has only its label to be searched for, read aloud and drawn by. Two runners may share a
// name, so the label has the address too.
fn option_for(id: Str, name: Str, email: Str) -> combobox.Option {
  combobox.Option { value: id, label: "{name} {email}" }
}

// Undoes `option_for`. A name may have spaces, but an address can't, so the last one parts them.
fn name_and_email_in(option: combobox.Option) -> (Text, Text) {
  (name, some(email)) = option.label.cut_last(' ') else panic("option_for makes every label")
  (name, email)
}

expect name_and_email_in(option_for("1", "Bo van der Berg", "bo@example.com"))
  == ("Bo van der Berg", "bo@example.com")

// Returns none until both lists have come.
fn options_matching(
  search: Str,
  runners: List<Runner>?,
  emails: Map<Text, Text>?,
) -> List<combobox.Option>? {
  known = try emails
  (try runners)
    .filter_map(it => known.get(it.id).map(email => option_for(it.id, it.name, email)))
    .filter(option => text_search.contains(option.label, search))
}

// The address has a line of its own, so that a name can't pass for one.
view NameAndEmail(option: combobox.Option) {
  (name, email) = name_and_email_in(option)

  <span class="recipient">{name} " " <span class="email">{email}</span></span>
}

// Starts at the week after this one, unless that's over.
view WeekSelect(week: ShownWeek) {
  live mondays = calendar.plannable_weeks(week.today)
  live usual = @mondays.first_where(monday => monday > week.monday) else week.monday

  <select name="to_monday" value="{@usual}">
    for monday in @mondays key monday {
      <option value="{monday}">{words.week_name(monday, week.today)}</option>
    }
  </select>
}
