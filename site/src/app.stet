// The page's frame: its heading, the choice of tray, and the places for the slab and the cutter.
import icons { Icon }
import site
import widgets/tooltips
import ./help { Help }
import ./finale { Applause, Cookies }
import ./jar { Jar }
import ./toolbar { Toolbar }
import ./turner { Turner }
import ./bench { Bench }
import ./status { Status }
import ./board { Board }
import ./tray_link { TrayLink }
import ./game
import ./rules/tray { Serving, Tray }

const config = site.Config { base: "./" }

view Page() {
  <div class="kitchen" on.keydown={toolbar.press(event)}>
    <header class="masthead">
      <div class="name">
        <h1>"One Cutter, " <em>"One Giant Cookie"</em></h1>
        <p class="spare-words">
          "Cut the slab into identical cookies, toppings and all. They may be turned or flipped."
        </p>
      </div>
      <Servings/>
      <div class="tools"><Jar/><Help/></div>
    </header>
    <main style.--slab-shape="{board.frame.height / board.frame.width}">
      <section class="counter" aria-label="The tray">
        <header><TrayTitle/><Toolbar/></header>
        <div class="stage">
          <div class="tray">
            if game.is_solved { <Cookies/> } else { <Board/> }
          </div>
          <Status/>
        </div>
      </section>
      <aside class="panel">
        if game.is_solved { <Applause/> } else { <Bench/><Turner/> }
      </aside>
    </main>
    <tooltips.Tooltips/>
  </div>
}

view Servings() {
  <nav class="servings" aria-label="Size">
    for serving in Serving.all {
      <TrayLink
        from={Tray { serving, number: 1 }}
        link={:unsolved}
        aria-current={if serving == game.tray.serving { "true" }}
      >
        {serving.title}
      </TrayLink>
    }
  </nav>
}

view TrayTitle() {
  live tray = game.tray

  <div class="tray-title">
    <hgroup>
      <h2>{@tray.title()}</h2>
      <p>"{game.slab.chips().size} cookies of {game.slab.cookie_size()} squares"</p>
    </hgroup>
    <TrayLink
      class="button icon ghost"
      aria-label="Previous tray"
      from={Tray { ..@tray, number: @tray.number - 1 }}
      link={:previous}
    >
      <Icon name={icons.chevron_left}/>
    </TrayLink>
    <TrayLink
      class="button icon ghost"
      aria-label="Next tray"
      from={Tray { ..@tray, number: @tray.number + 1 }}
      link={:next}
    >
      <Icon name={icons.chevron_right}/>
    </TrayLink>
  </div>
}
