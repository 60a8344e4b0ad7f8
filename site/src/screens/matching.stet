// One instruction at a time, with the two answers to it.
import icons { Icon }
import ../parts/drawings { LidDrawing, TankDrawing }
import ../parts/gauge { Gauge }
import ../parts/order_tag { OrderTag }
import ../pieces { Kind, Pair, Piece }
import ../workday
import ./idle { Idle }

table Verdict | label: Str {
  misfits     | "Doesn't Fit"
  fits        | "Fits"
}

// An answer that was refused has no verdict to show.
data Answer { pair: Pair, verdict: Verdict? }

pub view Matching() {
  var answered: Answer? = none

  // The answer is saved at once, but its pair stays up for a moment. Otherwise a glove that landed
  // twice would answer for the next pair too.
  action answer(pair: Pair, verdict: Verdict) {
    skip if running

    @answered = Answer { pair, verdict }
    workday.apply(if verdict == :fits { :confirm(pair) } else { :reject(pair) }) catch _ {
      @answered = Answer { pair, verdict: none }
      workday.say_out_of_date()
    }

    await sleep(700ms)
    @answered = none
  }

  action set_aside(kind: Kind, piece: Piece) {
    skip if running

    workday.apply_or_say_why(:set_aside(kind, piece))
    await sleep(workday.glove_bounce)
  }

  if (@answered?.pair else workday.yard.instruction()) is some(pair) {
    <section class="matching" data-guarded={answer.running}>
      <div class="top">
        <Progress/>
        for kind in [Kind.lid, Kind.tank] {
          <button
            disabled={answer.running}
            data-guarded={set_aside.running}
            on.click={set_aside(kind, pair.piece(kind))}
          >
            "Set {kind.name} aside"
          </button>
        }
        <button
          disabled={workday.yard.suggested.size < 2 or answer.running}
          on.click={workday.skip()}
        >
          "Skip"<Icon name={icons.skip_forward}/>
        </button>
      </div>
      <Instruction pair={pair} verdict={@answered?.verdict}/>
      <Gauge gap={pair.gap()} clearance={workday.yard.stock.clearance}/>
      <Answers on.answer={answer(pair, value)}/>
    </section>
  } else {
    <Idle/>
  }
}

view Answers(on.answer: Verdict) {
  var is_ready = false

  // These may appear under the button that led here, which a glove could press a second time.
  task get_ready {
    await sleep(workday.glove_bounce)
    @is_ready = true
  }

  <div class="answers" data-guarded={not @is_ready}>
    for verdict in Verdict.all {
      <button class={verdict.name} on.click={if @is_ready { on.answer(verdict) }}>
        <Icon name={if verdict == :fits { icons.check } else { icons.x }}/>{verdict.label}
      </button>
    }
  </div>
}

view Progress() {
  fitted = workday.yard.stock.fitted.size
  total = workday.yard.pairs().size

  <label class="progress">
    <span>"{fitted} of {total} fitted"</span>
    <progress max={total} value={fitted}></progress>
  </label>
}

view Instruction(pair: Pair, verdict: Verdict?) {
  digits = "{max(pair.lid.number, pair.tank.number)}".size

  <div
    class="instruction digits-{digits}"
    class.answered={verdict is not none}
    aria-live="polite"
    aria-atomic="true"
  >
    <Half words="Put {pair.lid.color.name} lid" piece={pair.lid}>
      <LidDrawing color={pair.lid.color}/>
    </Half>
    <span class="arrow"><Icon name={icons.arrow_right}/></span>
    <Half
      words="on {pair.tank.color.name} tank"
      piece={pair.tank}
      is_on_order={workday.yard.stock.is_on_order(pair.tank)}
    >
      <TankDrawing color={pair.tank.color} has_lid={verdict == :fits}/>
    </Half>
    if verdict is some(given) { <p class="stamp {given.name}">"{given.label}!"</p> }
  </div>
}

view Half(words: Str, piece: Piece, is_on_order: Bool = false, children: view()) {
  <div class="half">
    <p class="words">{words}</p>
    <div class="piece">
      <div class="picture">children()</div>
      <p class="chalk">"{piece.number}"</p>
    </div>
    <div class="details">
      <p class="measured">"{piece.size} mm"</p>
      if is_on_order { <OrderTag/> }
    </div>
  </div>
}
