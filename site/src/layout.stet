// What the screens share.
import icons { Icon }
import locale
import messages { translate }
import router
import widgets/toasts
import ./sign_in { SignInAgain }

// Goes around every screen.
pub view Layout(children: view()) {
  <title>{translate("Weight Book")}</title>
  if Server.session_ended { <SignInAgain/> }

  // An invisible screen keeps its typing and its scroll position. The toasts are out here so that
  // they show over the error page too.
  <div class.signed-out={Server.session_ended}>
    children()
    <toasts.ToastList class="toast-list"/>
  </div>

  // The last title wins, and the screen's may be private.
  if Server.session_ended { <title>{translate("Sign in again")}</title> }
}

// Goes around the screens that a visitor sees.
pub view VisitorLayout(children: view()) in Layout { <Doorway>children()</Doorway> }

// The error page draws this itself, since it only gets the outermost layout.
pub view Doorway(children: view()) {
  <main class="flow narrow doorway">
    <div class="masthead">
      <Icon name={icons.scale}/>
      <strong>{translate("Weight Book")}</strong>
      <p>
        {translate(
          "From the sorters to the washers to the pellet makers: two weights at every handover, and a fair share of every sale."
        )}
      </p>
      <LanguageLink/>
    </div>
    children()
  </main>
}

// Each language is named in itself, for someone who can't read the other.
pub view LanguageLink() {
  if locale.language().starts_with("ar") {
    <a class="language" href={in_language("en")} lang="en">"English"</a>
  } else {
    <a class="language" href={in_language("ar")} lang="ar">"العربية"</a>
  }
}

// The present address in another language. A mailed link has its code after the #, so that stays.
fn in_language(language: Str) -> Href {
  fragment = router.fragment()
  router.with_current_query(
    if fragment.is_empty() { "?lang={language}" } else { "?lang={language}#{fragment}" }
  )
}

// An input and its label. If what's typed is refused, Stet puts the reason after the label, inside
// the div.
pub view Field(label: Str, ...input) {<div><label>{label} <input .../></label></div>}
