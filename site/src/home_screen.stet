// A student's own screen, with their one correction and the faults that they've left behind.
import icons { Icon }
import locale
import messages { translate }
import router
import ../../src/account
import ../../src/morning { Correction, Morning, Resolved }
import ./figure { Figure }
import ./layout { Shell }
import ./words { area_name }

view HomeScreen() at "/" in Shell {
  live me = await Server.account.me()
  live morning = await Server.morning.mine()

  task send_teacher_on {
    run while @me.role is :teacher

    router.replace("/students")
  }

  match @me.role {
    :newcomer => <Waiting/>
    :student | :senior => <OwnMorning morning={@morning}/>
    :teacher => <a href="/students">{translate("All students")}</a>
  }
}

view Waiting() {
  <article class="morning">
    <Figure/>
    <div>
      <h1>{translate("Welcome to the circle")}</h1>
      <p class="cue">
        {translate("The teacher will let you in soon. There's nothing more that you need to do.")}
      </p>
    </div>
  </article>
}

view OwnMorning(morning: Morning) {
  <article class="morning">
    <Figure area={morning.correction?.area}/>
    <div>
      <p class="muted"><time>{locale.date(morning.day, :full)}</time></p>
      if morning.correction is some(correction) {
        <CorrectionText correction={correction}/>
      } else {
        <h1>{translate("Nothing to correct")}</h1>
        <p class="cue">
          {translate("Enjoy the form. When there's something to work on, it will be here.")}
        </p>
      }
    </div>
  </article>
  <ResolvedList resolved={morning.resolved}/>
}

view CorrectionText(correction: Correction) {
  <p class="eyebrow seal">{translate("Your one correction")} " · " {area_name(correction.area)}</p>
  <h1>{correction.name}</h1>
  if not correction.cue.is_blank() { <p class="cue guidance">{correction.cue}</p> }
  if not correction.advice.is_blank() {
    <blockquote class="advice">
      <p class="eyebrow">{translate("A word from your teacher")}</p>
      <p class="guidance">{correction.advice}</p>
    </blockquote>
  }
}

view ResolvedList(resolved: List<Resolved>) {
  <section class="behind">
    <h2>{translate("Resolved")}</h2>
    if resolved.is_empty() {
      <p class="muted">
        {translate("When the teacher sees that a fault has gone, it will be listed here.")}
      </p>
    }
    <ul class="list">
      for i, fault in resolved key i {
        <li>
          <Icon name={icons.circle_check} class="primary"/>
          <div>{fault.name}</div>
          <time class="muted">{locale.date(fault.day)}</time>
        </li>
      }
    </ul>
  </section>
}
