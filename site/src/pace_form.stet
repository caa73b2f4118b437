// The shop's settings, as a form for the production manager and as a list for everyone else.
import editing { Draft }
import locale
import text_search
import widgets/combobox
import widgets/toasts
import ../../src/calendar { Weekday }
import ../../src/production
import ../../src/shop { Settings }
import ./form_parts { Field }

fn name_of(weekday: Weekday) -> Text { locale.weekday_name(Int(weekday) + 1, short: true) }

pub view PaceFacts(settings: Settings) {
  <dl class="facts">
    <dt>"Pages per working day"</dt><dd>{settings.pages_per_day.with_commas()}</dd>
    <dt>"Days for shipping"</dt><dd>"{settings.shipping_days}"</dd>
    <dt>"Working days"</dt>
    <dd>{Weekday.all.filter(it => settings.weekdays.has(it)).map(name_of).join(", ")}</dd>
    <dt>"Time zone"</dt><dd>{settings.time_zone}</dd>
  </dl>
}

pub view PaceForm(saved: Settings) {
  live loaded_zones = Server.production.time_zones()
  live zones = @loaded_zones else []
  var draft = Draft.of(saved)

  <form
    class="card"
    edits={edit @draft}
    key={1}
    on.submit={
      await Server.production.save_settings(form)
      toasts.show("The pace has been saved.", kind: :success)
    }
  >
    <div class="field-pair">
      <Field
        label="Pages per working day"
        inputmode="numeric"
        value={edit @draft.pages_per_day}
        required
      />
      <Field
        label="Days for shipping"
        inputmode="numeric"
        value={edit @draft.shipping_days}
        required
      />
    </div>
    <small class="muted">
      "Books are due the day before class, less the calendar days for shipping."
    </small>
    <fieldset class="choices">
      <legend>"Working days"</legend>
      for weekday in Weekday.all key weekday {
        <label>
          <input type="checkbox" value={weekday.name} checked={edit @draft.weekdays}/>
          {name_of(weekday)}
        </label>
      }
    </fieldset>
    <ZoneField zone={edit @draft.time_zone} zones={@zones}/>
    <div role="status">
      if @draft.value() is some(proposed) and @zones.has(proposed.time_zone) {
        <Preview proposed={proposed}/>
      }
    </div>
    <footer><button class="primary">"Save pace"</button></footer>
  </form>
}

view ZoneField(edit zone: Draft<Text>, zones: [Text]) {
  live typed = @zone.text().replace(" ", "_")
  live matches = zones.filter(name => text_search.contains(name, @typed))

  <div>
    <label>
      "Time zone"
      <combobox.Combobox
        text={@zone.text()}
        options={@matches}
        form-part={edit @zone}
        on.input={@zone.set(value)}
        on.pick={@zone.set(value)}
      >
        view row(name) { {name} }
      </combobox.Combobox>
    </label>
  </div>
}

// Says what the settings in the form would do, before they're saved.
view Preview(proposed: Settings) {
  live outcome = Server.production.preview(proposed)

  if @outcome is some(forecast) {
    count = forecast.missed_count
    missed = if count == 0 {
      "no last safe day is"
    } else {
      count.with_noun("last safe day is", "last safe days are")
    }
    late = if forecast.late_count == 0 {
      "No order"
    } else {
      forecast.late_count.with_noun("order", "orders")
    }
    <div
      class="alert preview"
      class.success={forecast.missed_count == 0 and forecast.pages_behind == 0}
    >
      <p>
        "At this pace, {missed} missed, and "
        if forecast.pages_behind == 0 {
          "every page fits."
        } else {
          "{forecast.pages_behind.with_noun("page doesn't", "pages don't")} fit."
        }
      </p>
      <p>"{late} would be late."</p>
    </div>
  }
}
