// Shows which brief is in force, and opens it to be changed.
import icons { Icon }
import widgets/dialog
import ../anatomy/forms { Form, all_forms }
import ../rules/brief { Preset }
import ../rules/genome { Gene, Part }
import ../session
import ./parts { PartPicture }

pub view BriefButton() {
  var is_open = false

  <button id="brief" class="small" aria-haspopup="dialog" on.click={@is_open = true}>
    <Icon name={icons.list_checks}/>"Brief: {session.plan.brief.label()}"
  </button>
  if @is_open { <BriefDialog on.close={@is_open = false}/> }
}

view BriefDialog(on.close) {
  live chosen = session.plan.brief.preset()

  <dialog.Dialog class="brief" aria-label="Your brief" on.close={on.close()}>
    <header>
      <h2>"Your brief: {session.plan.brief.label()}"</h2>
      <button class="ghost icon" aria-label="Close" on.click={on.close()}>
        <Icon name={icons.x}/>
      </button>
    </header>
    <div class="presets">
      <div class="segmented" role="group" aria-label="Presets">
        for preset in Preset.all {
          is_chosen = @chosen == preset
          <button
            aria-pressed={is_chosen}
            on.click={if not is_chosen { session.change(:choose_preset(preset)) }}
          >
            {preset.label}
          </button>
        }
      </div>
      <p class="muted">
        "Only ticked forms are offered, except in a locked part. Each part needs at least one."
      </p>
    </div>
    for part in Part.all {
      <fieldset>
        <legend>{part.label}</legend>
        <div class="forms">
          for i, form in all_forms().filter(form => form.part() == part) key i {
            <Tick form={form}/>
          }
        </div>
      </fieldset>
    }
  </dialog.Dialog>
}

view Tick(form: Form) {
  <label>
    <span class="swatch paper">
      <PartPicture part={form.part()} gene={form.given_to(Gene { form: 0 })}/>
    </span>
    <input
      type="checkbox"
      aria-label="{form.part().label}: {form.label()}"
      checked={session.plan.brief.has(form)}
      disabled={session.plan.brief.is_last_tick(form)}
      on.change={session.change(:set_tick(form, checked))}
    />
    <span class="name">{form.label()}</span>
  </label>
}
