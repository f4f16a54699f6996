// The page. Each screen is a view with an address, in one of the files that's imported here.
import calls { CallError }
import site
import widgets/dialog
import ./layout { Layout }
import ./account_screen
import ./home_screen
import ./line_ups_screen
import ./parts { Refusal }
import ./people_screen
import ./porch { Frame }
import ./publishers_screen
import ./reset_screens
import ./sales_screens
import ./sign_in { SignInForm }
import ./verse_screen
import ./waiting
import ./writing_screens

// A dialog that could be closed while its request is on its way would seem to call that off. A
// receipt sends none.
claim never uses dialog.Dialog except [waiting.RequestDialog, sales_screens.ReceiptDialog]

// The page's settings, which an ordinary app leaves as they are.
const config = site.Config {}

// This takes a screen's place if there's no such address, or if a query that the screen awaits is
// refused.
view ErrorPage(error: CallError) at else in Layout {
  // If a session has just ended, the layout is already offering a sign-in.
  if error.kind is :signed_out and not Server.session_ended {
    <Frame><SignInForm/></Frame>
  } else {
    <Refusal message={error.message}/>
  }
}
