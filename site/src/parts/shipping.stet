import icons { Icon }
import widgets/dialog
import ../workday

action ask_to_ship() {
  skip if running

  count = workday.yard.stock.fitted.size
  question = "Ship {count.with_noun("fitted pair", "fitted pairs")}?"
  detail = "They leave the lists, and their numbers can be used again. Everything else stays."
  if await dialog.confirm(question, detail: detail, accept: "Ship", decline: "Not yet") {
    workday.apply_or_say_why(:ship)
  }
}

pub view ShipButton() {
  <button disabled={workday.yard.stock.fitted.is_empty()} on.click={ask_to_ship()}>
    <Icon name={icons.truck}/>"Ship fitted pairs"
  </button>
}
