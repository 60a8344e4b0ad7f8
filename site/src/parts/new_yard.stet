import widgets/dialog
import ../workday { Screen }
import ../yard { Change }

pub view NewYard() {
  var is_asking = false

  fn start(change: Change, screen: Screen) {
    workday.apply_or_say_why(change)
    workday.show(screen)
    @is_asking = false
  }

  <button on.click={@is_asking = true}>"New yard"</button>
  if @is_asking {
    <dialog.AlertDialog aria-label="New yard" on.close={@is_asking = false}>
      <h2>"Start a new yard?"</h2>
      <p>"This replaces all the tanks, lids and answers. Undo brings them back."</p>
      <div class="stack">
        <button class="danger" on.click={start(:clear, :tanks)}>"Start an empty yard"</button>
        <button class="danger" on.click={start(:load_sample, :matching)}>
          "Open the sample yard"
        </button>
        <button autofocus on.click={@is_asking = false}>"Keep this yard"</button>
      </div>
    </dialog.AlertDialog>
  }
}
