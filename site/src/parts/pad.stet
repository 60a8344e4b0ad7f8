// A form of one or two numbers, with the pad that types them. A keyboard works too.
import icons { Icon }
import ../glove
import ../typing { Field, Key, Mistake, Typed }

pub data Draft { typed: Typed = Typed {}, field: Field = :first, message: Text = "" }

pub fn Draft.point_out(edit self, mistake: Mistake) {
  (@field, @message) = (mistake.field, mistake.message)
}

// With no `second_label`, there's just the first field. `shown` has what each field stands for
// while it's blank.
pub view PadForm(
  edit draft: Draft,
  first_label: Str,
  second_label: Str? = none,
  shown: Typed = Typed {},
  finish: Str,
  on.next,
  on.finish,
  children: view(),
) {
  live is_at_last_field = second_label is none or @draft.field == :second

  fn press(key: Key) {
    glove.allow_repeat()
    field = @draft.field
    @draft.typed.press(field, key)
    @draft.message = ""
  }

  fn go_on() {
    @draft.message = ""
    if @is_at_last_field { return on.finish() }
    @draft.field = :second
    on.next()
  }

  <div class="pad-form">
    children()
    <div
      class={if second_label is none { "one-field" } else { "fields" }}
      on.input={@draft.message = ""}
      on.keydown.enter.prevent={go_on()}
    >
      <NumberField
        label={first_label}
        text={edit @draft.typed.first}
        shown={shown.first}
        is_current={@draft.field == :first}
        on.enter={@draft.field = :first}
      />
      if second_label is some(label) {
        <NumberField
          label={label}
          text={edit @draft.typed.second}
          shown={shown.second}
          is_current={@draft.field == :second}
          on.enter={@draft.field = :second}
        />
      }
    </div>
    <p class="mistake" role="alert">{@draft.message}</p>
    <Pad
      go={if @is_at_last_field { finish } else { "Next" }}
      on.key={press(value)}
      on.go={go_on()}
    />
  </div>
}

view NumberField(label: Str, edit text: Text, shown: Str, is_current: Bool, on.enter) {
  <label class.current={is_current}>
    {label}
    // The input mode keeps the tablet's own small keyboard from covering the pad.
    <input
      inputmode="none"
      autocomplete="off"
      placeholder={shown}
      value={edit @text}
      autofocus={is_current}
      on.focus={on.enter()}
    />
  </label>
}

view Pad(go: Str, on.key: Key, on.go) {
  live going_on = glove.guard()

  <div class="pad" role="group" aria-label="Number pad">
    for digit in 1..=9 {
      <button on.click={on.key(:digit(digit))}>"{digit}"</button>
    }
    <button class="word" on.click={on.key(:clear)}>"Clear"</button>
    <button on.click={on.key(:digit(0))}>"0"</button>
    <button aria-label="Point" on.click={on.key(:point)}>"."</button>
    <button class="backspace" aria-label="Backspace" on.click={on.key(:backspace)}>
      <Icon name={icons.delete}/>
    </button>
    <glove.Button class="primary word go" guard={@going_on} on.press={on.go()}>{go}</glove.Button>
  </div>
}
