import ./layout { Layout, NotFound }
import ./trip/screen

view UnknownAddress() at else in Layout { <NotFound what="page"/> }
