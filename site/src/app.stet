import icons { Icon }
import site
import widgets/dialog
import widgets/tabs
import widgets/toasts
import ./glove
import ./leftovers { leftovers }
import ./logbook { Logbook }
import ./parts/new_yard { NewYard }
import ./parts/unsaved_warning { UnsavedWarning }
import ./screens/check { Check, scrap }
import ./screens/clearance { ClearanceScreen }
import ./screens/entry { Entry }
import ./screens/left_over { LeftOver }
import ./screens/matching { Matching }
import ./screens/pairs { Pairs }
import ./wording
import ./workday { Screen }

// The far end of a yard seldom has Wi-Fi.
const config = site.Config { offline: site.Offline { files: ["icon.svg"] } }

// Whichever handler or task asks, pairs are shipped only after he has said yes.
claim before Logbook.apply(_, change) {
  if change is :ship { dialog.confirm returned true }
}

// The same goes for scrapping a piece.
claim before scrap(_) { dialog.confirm returned true }

// The yard is changed, taken back and saved only by way of these functions.
claim never uses Logbook.apply except [workday.apply]
claim never uses Logbook.undo except [workday.undo]

claim never uses Storage.set except [
  workday.apply,
  workday.undo,
  workday.skip,
  workday.skip_check,
  workday.try_now,
]

view Page() { <glove.Steadied><Frame/></glove.Steadied> }

view Frame() {
  live undoing = glove.guard()

  <div class="page light">
    <tabs.Tabs
      id="screens"
      aria-label="Screens"
      items={Screen.all}
      selected={workday.screen}
      on.select={workday.show(value)}
    >
      view label(screen) {
        <span class="title">{screen.label}</span><span class="figure">{figure(screen)}</span>
      }
    </tabs.Tabs>
    <main>
      <tabs.Panel id="screens" class="screen" key={workday.screen}>
        match workday.screen {
          :tanks => <Entry kind={:tank}/>
          :lids => <Entry kind={:lid}/>
          :clearance => <ClearanceScreen/>
          :matching => <Matching/>
          :check => <Check/>
          :pairs => <Pairs/>
          :left_over => <LeftOver/>
        }
      </tabs.Panel>
    </main>
    <footer>
      <glove.Button guard={@undoing} disabled={not workday.can_undo} on.press={workday.undo()}>
        <Icon name={icons.undo_2}/>"Undo"
      </glove.Button>
      <div class="messages"><UnsavedWarning/><p class="news" role="status">{workday.news}</p></div>
      <NewYard/>
    </footer>
    <dialog.ConfirmDialog/>
    <toasts.ToastList/>
  </div>
}

// What's written under a tab's title.
fn figure(screen: Screen) -> Text {
  yard = workday.yard
  match screen {
    :tanks => "{yard.stock.tanks.size}"
    :lids => "{yard.stock.lids.size}"
    :clearance => wording.clearance(yard.stock.clearance)
    :matching => "{yard.suggested.size} to try"
    :check => "{workday.aside_pieces.size} aside"
    :pairs => "{yard.stock.fitted.size} fitted"
    :left_over => leftovers(yard, :tank).size.with_noun("tank", "tanks")
  }
}
