// The first screen.
import messages { translate }
import ../../src/account
import ./shell { Shell }

view TodayScreen() at "/" in Shell {
  live me = await Server.account.me()

  <title>{translate("Weight Book")}</title>
  <h1>{say(:greeting(@me.name))}</h1>
  if not @me.is_mediator and @me.family is none {
    <p class="empty">
      {translate("You've joined. Now ask the mediator to place you in your family's workshop.")}
    </p>
  }
}

table Say              | text: Literal? {
  greeting(name: Text) | `Welcome, {name}`
}

Say is translated
