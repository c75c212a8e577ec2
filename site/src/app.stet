import site
import ./books/book_screen
import ./books/books_screen
import ./desk
import ./households/household_screen
import ./households/households_screen
import ./layout { Layout, NotFound }
import ./outlook/outlook_screen
import ./safekeeping
import ./stops/stops_screen
import ./trip/trip_screen

// Much of the route has no signal, so the page has to open without a network.
const config = site.Config { offline: site.Offline { files: ["icon.svg"] } }

// What's saved is overwritten only if it has just been read, or the librarian has agreed to that.
claim before desk.save(_) {
  desk.catch_up() returned true or safekeeping.agrees_to_replace(_) returned true
}

claim never uses Storage.set except [desk.save]

view UnknownAddress() at else in Layout { <NotFound what="page"/> }
