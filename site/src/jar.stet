// The cookie jar, which has a cookie from each tray that has been solved.
import icons { Icon }
import widgets/dialog
import ./art/baking { Portrait }
import ./game

pub view Jar() {
  var is_open = false
  live jar = game.diary.jar

  <button
    class="ghost"
    aria-label="Cookie jar, {@jar.size}"
    data-tip="Cookie jar"
    on.click={@is_open = true}
  >
    <Icon name={icons.cookie}/>"{@jar.size}"
  </button>
  if @is_open {
    <dialog.Dialog class="leaflet" aria-label="Cookie jar" on.close={@is_open = false}>
      <h2>"Your cookie jar"</h2>
      if @jar.is_empty() {
        <p>"Nothing but crumbs. Each tray that you solve leaves a cookie here."</p>
      }
      <div class="shelf">
        for tray, cutter in @jar {
          <a href={game.address_of(tray)} on.click={@is_open = false}>
            <Portrait cutter={cutter} number={tray.number}/>{tray.title()}
          </a>
        }
      </div>
      <footer><button on.click={@is_open = false}>"Close"</button></footer>
    </dialog.Dialog>
  }
}
