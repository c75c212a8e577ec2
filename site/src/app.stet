import site
import ./books/book_screen
import ./books/books_screen
import ./households/household_screen
import ./households/households_screen
import ./layout { Layout, NotFound }
import ./outlook/outlook_screen
import ./stops/stops_screen
import ./trip/trip_screen

// Much of the route has no signal, so the page has to open without a network.
const config = site.Config { offline: site.Offline { files: ["icon.svg"] } }

view UnknownAddress() at else in Layout { <NotFound what="page"/> }
