// The first screen.
import ../../src/account
import ./shell { Shell }

view Home() at "/" in Shell {
  live name = await Server.account.my_name()

  <h1>"Welcome, {@name}"</h1>
}
