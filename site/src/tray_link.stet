// A link to another tray, which passes over repeats.
import ./game
import ./rules/repeats { Link, Route }
import ./rules/tray { Tray }

// `from` is the first tray to consider. Nothing is drawn if the link would lead back past no. 1.
pub view TrayLink(from: Tray, link: Link, children: view(), ...a) {
  // These are apart so that the route is found again only when a tray of this size is solved.
  live jar = game.diary.jar_of(from.serving)
  live route = Route.find(from, link, @jar)
  live destination = @route.destination(game.diary)

  if @destination.number >= 1 { <a href={game.address_of(@destination)} ...>children()</a> }
}
