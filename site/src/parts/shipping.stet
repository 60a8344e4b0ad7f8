import icons { Icon }
import widgets/dialog
import ../workday

action ask_to_ship() {
  skip if running

  fitted = copy workday.yard.stock.fitted
  question = "Ship {fitted.size.with_noun("fitted pair", "fitted pairs")}?"
  detail = "They leave the lists, and their numbers can be used again. Everything else stays."
  if not await dialog.confirm(question, detail: detail, accept: "Ship", decline: "Not yet") {
    return
  }

  // He agreed to these pairs, and not to any that another tab has fitted since.
  if workday.yard.stock.fitted == fitted {
    workday.apply_or_say_why(:ship)
  } else {
    workday.say_out_of_date()
  }
}

pub view ShipButton() {
  <button disabled={workday.yard.stock.fitted.is_empty()} on.click={ask_to_ship()}>
    <Icon name={icons.truck}/>"Ship fitted pairs"
  </button>
}
