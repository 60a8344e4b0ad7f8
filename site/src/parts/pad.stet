// A form of one or two numbers, with the pad that types them. A keyboard works too.
import icons { Icon }
import ../glove
import ../typing { Field, Key, Mistake, Typed }

pub data Draft { typed: Typed = Typed {}, field: Field = :first, message: Text = "" }

pub fn Draft.point_out(edit self, mistake: Mistake) {
  (@field, @message) = (mistake.field, mistake.message)
}

// `shown` has what each field stands for while it's blank.
pub view PadForm(
  edit draft: Draft,
  labels: Typed,
  shown: Typed,
  finish: Str,
  on.next,
  on.finish,
  children: view(),
) {
  fn press(key: Key) {
    glove.allow_repeat()
    field = @draft.field
    @draft.typed.press(field, key)
    @draft.message = ""
  }

  fn go_on() {
    @draft.message = ""
    if @draft.field == :second { return on.finish() }
    @draft.field = :second
    on.next()
  }

  <div class="pad-form">
    children()
    <div class="fields" on.input={@draft.message = ""} on.keydown.enter.prevent={go_on()}>
      <NumberField
        label={labels.first}
        text={edit @draft.typed.first}
        shown={shown.first}
        is_current={@draft.field == :first}
        on.enter={@draft.field = :first}
      />
      <NumberField
        label={labels.second}
        text={edit @draft.typed.second}
        shown={shown.second}
        is_current={@draft.field == :second}
        on.enter={@draft.field = :second}
      />
    </div>
    <p class="mistake" role="alert">{@draft.message}</p>
    <Pad
      go={if @draft.field == :first { "Next" } else { finish }}
      on.key={press(value)}
      on.go={go_on()}
    />
  </div>
}

// Asks for just a size, which goes in the draft's second field.
pub view SizeForm(edit draft: Draft, label: Str, on.finish) {
  fn press(key: Key) {
    glove.allow_repeat()
    @draft.typed.press(:second, key)
    @draft.message = ""
  }

  <div class="pad-form">
    <div class="one-field" on.input={@draft.message = ""} on.keydown.enter.prevent={on.finish()}>
      <NumberField label={label} text={edit @draft.typed.second} shown="" is_current={true}/>
    </div>
    <p class="mistake" role="alert">{@draft.message}</p>
    <Pad go="Save" on.key={press(value)} on.go={on.finish()}/>
  </div>
}

view NumberField(label: Str, edit text: Text, shown: Str, is_current: Bool, on.enter) {
  <label class.current={is_current}>
    {label}
    // The input mode keeps the tablet's own small keyboard from covering the pad.
    <input
      inputmode="none"
      autocomplete="off"
      placeholder={shown}
      value={edit @text}
      autofocus={is_current}
      on.focus={on.enter()}
    />
  </label>
}

view Pad(go: Str, on.key: Key, on.go) {
  live going_on = glove.guard()

  <div class="pad" role="group" aria-label="Number pad">
    for digit in 1..=9 {
      <button on.click={on.key(:digit(digit))}>"{digit}"</button>
    }
    <button class="word" on.click={on.key(:clear)}>"Clear"</button>
    <button on.click={on.key(:digit(0))}>"0"</button>
    <button aria-label="Point" on.click={on.key(:point)}>"."</button>
    <button class="backspace" aria-label="Backspace" on.click={on.key(:backspace)}>
      <Icon name={icons.delete}/>
    </button>
    <glove.Button class="primary word go" guard={@going_on} on.press={on.go()}>{go}</glove.Button>
  </div>
}
