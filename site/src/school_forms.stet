// The dialogs that add a school and edit one.
import calls { Edit }
import editing { Draft }
import icons { Icon }
import time { Date }
import widgets/toasts
import ../../src/account { Colleague }
import ../../src/outlook { Listed }
import ../../src/school { Details }
import ../../src/schools
import ../../src/warning
import ./form_parts { Field, FormDialog }
import ./late_warning { WarnedFooter, save_warned }

pub view AddSchoolButton(today: Date) {
  var is_open = false

  <button class="primary" on.click={@is_open = true}>
    <Icon name={icons.plus}/>"Add a school"
  </button>
  if @is_open {
    <NewSchoolDialog today={today} on.close={@is_open = false}/>
  }
}

view NewSchoolDialog(today: Date, on.close) {
  var draft = Draft<Details>.blank()
  live warning = Server.warning.for_details(
    none,
    @draft.name.value(),
    @draft.first_day.value(),
    @draft.likely_pages.value(),
  )

  fn add(details: Details, goes_ahead: Bool) {
    await save_warned(@warning, goes_ahead, warned_of => {
      _ = await Server.schools.add(warned_of, details)
    })
  }

  <FormDialog title="New school" on.close={on.close()}>
    <form
      edits={edit @draft}
      key={1}
      on.submit={
        await add(form)
        toasts.show("The school has been added.", kind: :success)
        form.reset()
        on.close()
      }
    >
      <SchoolFields details={edit @draft}/>
      <WarnedFooter submit="Add school" warning={@warning} today={today} on.cancel={on.close()}/>
    </form>
  </FormDialog>
}

pub view EditSchoolButton(school: Listed, today: Date) {
  var is_open = false

  <button class="ghost small" on.click={@is_open = true}>
    <Icon name={icons.pencil}/>"Edit details"
  </button>
  if @is_open {
    <EditSchoolDialog school={school} today={today} on.close={@is_open = false}/>
  }
}

view EditSchoolDialog(school: Listed, today: Date, on.close) {
  var draft = Draft.of(school.details)
  live warning = Server.warning.for_details(
    school.id,
    @draft.name.value(),
    @draft.first_day.value(),
    @draft.likely_pages.value(),
  )

  fn save(change: Edit<Details>, goes_ahead: Bool) {
    await save_warned(@warning, goes_ahead, warned_of => {
      await Server.schools.update(school.id, warned_of, change)
    })
  }

  <FormDialog title="Edit school" on.close={on.close()}>
    <form
      edits={edit @draft}
      key={school.id}
      on.submit={
        await save(form)
        on.close()
      }
    >
      <SchoolFields details={edit @draft}/>
      <WarnedFooter submit="Save" warning={@warning} today={today} on.cancel={on.close()}/>
    </form>
  </FormDialog>
}

view SchoolFields(edit details: Draft<Details>) {
  live colleagues = Server.account.colleagues()

  <Field label="School name" value={edit @details.name} required autofocus autocomplete="off"/>
  <div class="field-pair">
    <Field label="First day of class" type="date" value={edit @details.first_day} required/>
    <Field
      label="Likely page count"
      inputmode="numeric"
      value={edit @details.likely_pages}
      required
    />
  </div>
  <div class="field-pair">
    <Field label="Who to call" value={edit @details.contact} autocomplete="off"/>
    <Field label="Phone" type="tel" value={edit @details.phone} autocomplete="off"/>
    <Field label="Email" type="email" value={edit @details.email} autocomplete="off"/>
    if @colleagues is some(colleagues) {
      <CoordinatorField chosen={edit @details.coordinator_id} colleagues={colleagues}/>
    }
  </div>
  <div>
    <label>
      "Books they're considering" <textarea rows="2" value={edit @details.books}></textarea>
    </label>
  </div>
}

// Someone who has left is only offered for a school that's still theirs.
view CoordinatorField(edit chosen: Draft<Text?>, colleagues: [Colleague]) {
  <div>
    <label>
      "Followed up by"
      <select value={edit @chosen}>
        <option value="">"Anyone"</option>
        for person in colleagues if not person.has_left or person.id == @chosen.text() {
          <option value={person.id}>
            {if person.is_me { "{person.name} (you)" } else { person.name }}
          </option>
        }
      </select>
    </label>
  </div>
}
