// The first screen.
import messages { translate }
import ../../src/account
import ./shell { Shell }

view TodayScreen() at "/" in Shell {
  live me = await Server.account.me()

  <title>{translate("Weight Book")}</title>
  <h1>{say(:greeting(@me.name))}</h1>
}

table Say              | text: Literal? {
  greeting(name: Text) | `Welcome, {name}`
}

Say is translated
