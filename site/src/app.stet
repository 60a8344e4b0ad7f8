import icons { Icon }
import widgets/toasts
import ./screens/matching { Matching }
import ./workday

view Page() {
  <div class="page light">
    <main><Matching/></main>
    <footer>
      <button disabled={not workday.can_undo} on.click={workday.undo()}>
        <Icon name={icons.undo_2}/>"Undo"
      </button>
      <p class="news" role="status">{workday.news}</p>
    </footer>
    <toasts.ToastList/>
  </div>
}
