// One instruction at a time, with the two answers to it.
import icons { Icon }
import ../glove
import ../parts/drawings { LidDrawing, TankDrawing }
import ../parts/gauge { Gauge }
import ../parts/order_tag { OrderTag }
import ../pieces { Kind, Pair, Piece }
import ../workday
import ./idle { Idle }

table Verdict | label: Str {
  misfits     | "Doesn't Fit"
  fits        | "Fits"
}

// An answer that was refused has no verdict to show.
data Answer { pair: Pair, verdict: Verdict? }

pub view Matching() {
  var last_answer: Answer? = none

  live answering = glove.guard(time: glove.answer_time)
  live setting_aside = glove.guard()

  // An answer is saved at once, but its pair stays on the screen for as long as the guard is up.
  live answered = if @answering.is_up { @last_answer } else { none }

  fn answer(pair: Pair, verdict: Verdict) {
    @last_answer = Answer { pair, verdict }
    workday.apply(if verdict == :fits { :confirm(pair) } else { :reject(pair) }) catch _ {
      @last_answer = Answer { pair, verdict: none }
      workday.say_out_of_date()
    }
  }

  if (@answered?.pair else workday.yard.instruction()) is some(pair) {
    // This covers the whole screen, since other buttons may come under a glove that rests anywhere.
    <glove.Area class="matching" guard={@answering}>
      <div class="top">
        <Progress/>
        for kind in [Kind.lid, Kind.tank] {
          <glove.Button
            guard={@setting_aside}
            disabled={@answering.is_up}
            on.press={workday.apply_or_say_why(:set_aside(kind, pair.piece(kind)))}
          >
            "Set {kind.name} aside"
          </glove.Button>
        }
        <button
          disabled={workday.yard.suggested.size < 2 or @answering.is_up}
          on.click={workday.skip()}
        >
          "Skip"<Icon name={icons.skip_forward}/>
        </button>
      </div>
      <Instruction pair={pair} verdict={@answered?.verdict}/>
      <Gauge gap={pair.gap()} clearance={workday.yard.stock.clearance}/>
      <Answers guard={@answering} on.answer={answer(pair, value)}/>
    </glove.Area>
  } else {
    <Idle/>
  }
}

view Answers(guard: glove.guard, on.answer: Verdict) {
  // These may appear under the button that led here, which a glove could press a second time.
  live appearing = glove.guard(starts_up: true)

  <glove.Area class="answers" guard={@appearing}>
    for verdict in Verdict.all {
      <glove.Button class={verdict.name} guard={guard} on.press={on.answer(verdict)}>
        <Icon name={if verdict == :fits { icons.check } else { icons.x }}/>{verdict.label}
      </glove.Button>
    }
  </glove.Area>
}

view Progress() {
  fitted = workday.yard.stock.fitted.size
  total = workday.yard.pairs().size

  <label class="progress">
    <span>"{fitted} of {total} fitted"</span>
    <progress max={total} value={fitted}></progress>
  </label>
}

view Instruction(pair: Pair, verdict: Verdict?) {
  digits = "{max(pair.lid.number, pair.tank.number)}".size

  <div
    class="instruction digits-{digits}"
    class.answered={verdict is not none}
    aria-live="polite"
    aria-atomic="true"
  >
    <Half words="Put {pair.lid.color.name} lid" piece={pair.lid}>
      <LidDrawing color={pair.lid.color}/>
    </Half>
    <span class="arrow"><Icon name={icons.arrow_right}/></span>
    <Half
      words="on {pair.tank.color.name} tank"
      piece={pair.tank}
      is_on_order={workday.yard.stock.is_on_order(pair.tank)}
    >
      <TankDrawing color={pair.tank.color} has_lid={verdict == :fits}/>
    </Half>
    if verdict is some(given) { <p class="stamp {given.name}">"{given.label}!"</p> }
  </div>
}

view Half(words: Str, piece: Piece, is_on_order: Bool = false, children: view()) {
  <div class="half">
    <p class="words">{words}</p>
    <div class="piece">
      <div class="picture">children()</div>
      <p class="chalk">"{piece.number}"</p>
    </div>
    <div class="details">
      <p class="measured">"{piece.size} mm"</p>
      if is_on_order { <OrderTag/> }
    </div>
  </div>
}
