// The first screen: the lots that are waiting for the reader, and then the others under way.
import messages { translate }
import ../../share/stages { Stage }
import ../../src/account
import ../../src/families
import ../../src/lot_lists
import ../../src/lot_view { LotView }
import ../../src/people
import ../../src/terms
import ./lot_card { LotCard, next_task }
import ./shell { Shell }

view TodayScreen() at "/" in Shell {
  live me = await Server.account.me()

  <title>{translate("Weight Book")}</title>
  <header>
    <h1>{say(:greeting(@me.name))}</h1>
    if @me.family?.trade == :sorting {
      <a class="button primary" href="/new-lot">{translate("Open a lot")}</a>
    }
  </header>
  if @me.is_mediator { <Reminders/> }
  if @me.is_mediator or @me.family is not none {
    <UnfinishedLots/>
  } else {
    <p class="empty">
      {translate("You've joined. Now ask the mediator to place you in your family's workshop.")}
    </p>
  }
}

// What a mediator has to do before everyone can use the book.
view Reminders() {
  live editions = Server.terms.editions()
  live workshops = Server.families.list()
  live everyone = Server.people.list()
  live waiting = (@everyone else []).count(
    it => it.role is :member and it.family_id is none and not it.is_disabled
  )

  if @editions?.is_empty() == true {
    <p class="alert warning">
      <a href="/terms">{translate("Set the normal losses and the shares")}</a>
    </p>
  }
  if @workshops is some(added) and Stage.all.any(trade => not added.any(it => it.trade == trade)) {
    <p class="alert warning">
      <a href="/families">{translate("Add a family for each of the three trades")}</a>
    </p>
  }
  if @waiting > 0 {
    <p class="alert warning"><a href="/families/people">{say(:waiting(@waiting))}</a></p>
  }
}

view UnfinishedLots() {
  live unfinished = Server.lot_lists.unfinished()

  all = @unfinished else return

  <section class="for-me">
    <h2>{translate("Waiting for you")}</h2>
    <Cards
      lots={all.filter(lot => next_task(lot) is not none)}
      empty={translate("Nothing needs you right now.")}
    />
  </section>
  <section class="for-others">
    <h2>{translate("Waiting for others")}</h2>
    <Cards
      lots={all.filter(lot => next_task(lot) is none)}
      empty={translate("No other lots are under way.")}
    />
  </section>
}

view Cards(lots: [LotView], empty: Str) {
  if lots.is_empty() { <p class="muted">{empty}</p> }
  <div class="lot-cards">
    for lot in lots { <LotCard lot={lot}/> }
  </div>
}

table Say              | text: Literal? {
  greeting(name: Text) | `Welcome, {name}`
  waiting(count: Int)  | `{count, plural, one {# person is} other {# people are}} waiting to be placed in a family`
}

Say is translated
