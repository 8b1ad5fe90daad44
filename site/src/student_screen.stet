// One student's whole record, as the teacher sees it.
import icons { Icon }
import locale
import messages { translate }
import ../../share/chart { Chart }
import ../../share/fault { FaultId }
import ../../src/links
import ../../src/students { OpenFault, StudentPage }
import ./advice_form { AdviceEditor }
import ./double_taps
import ./fault_map { FaultMap }
import ./figure { Figure }
import ./layout { BackLink, Shell }
import ./mark_list { MarkList }
import ./pin_controls { PinButton, Pinned, WaitingPin }
import ./record_rows { OpenFaultRow, ResolvedRow }

table Say               | text: Literal? {
  sees(name: Text)      | `{name} is working on`
  explains(names: Text) | `It explains: {names}.`
  otherwise(name: Text) | `Without the pin, their correction would be {name}.`
}

Say is translated

view StudentScreen(id: Text) at "/students/{id}" in Shell {
  live student = await Server.students.page(id)
  live chart = await Server.links.chart()

  <title>{@student.name}</title>
  <BackLink href="/students" label={translate("All students")}/>
  <header>
    <h1>{@student.name}</h1>
    <a class="button" href="/notes/{id}">
      <Icon name={icons.notebook_pen}/>{translate("Note a fault")}
    </a>
  </header>
  if @student.pin is some(pin) and pin.fault_id != @student.correction {
    <WaitingPin
      student_id={id}
      fault_id={pin.fault_id}
      name={@chart.name_of(pin.fault_id)}
      causes={open_causes(@student, @chart, pin.fault_id)}
    />
  }
  if @student.open.first_where(fault => fault.id == @student.correction) is some(chosen) {
    <CorrectionCard student={@student} chosen={chosen} chart={@chart}/>
  }
  if @student.open.any(fault => not fault.explains.is_empty()) {
    <StudentMap student={@student} chart={@chart}/>
  }
  <div class="columns">
    <OpenFaults student={@student} chart={@chart}/>
    <div class="history">
      <section class="resolved">
        <h2>{translate("Resolved")}</h2>
        if @student.resolved.is_empty() { <p class="muted">{translate("Nothing so far.")}</p> }
        <ul class="list">
          for resolved in @student.resolved {
            <ResolvedRow
              student_id={id}
              resolved={resolved}
              name={@chart.name_of(resolved.fault_id)}
            />
          }
        </ul>
      </section>
      <MarkList student_id={id} marks={@student.marks}/>
    </div>
  </div>
}

// The names of the open faults that lead to this one, if it's open too.
fn open_causes(student: StudentPage, chart: Chart, id: FaultId) -> List<Text> {
  student.open.filter(it => it.explains.has(id)).map(it => chart.name_of(it.id))
}

view CorrectionCard(student: StudentPage, chosen: OpenFault, chart: Chart) {
  live is_pinned = student.pin?.fault_id == chosen.id

  <article class="card chosen">
    <Figure area={chart.fault(chosen.id)?.area}/>
    <div>
      <p class="eyebrow seal">{say(:sees(student.name))}</p>
      <div class="row">
        <h2>{chart.name_of(chosen.id)}</h2>
        if @is_pinned {
          <Pinned/>
          <PinButton
            class="ghost end"
            student_id={chosen.evidence.student_id}
            fault_id={chosen.id}
            name={chart.name_of(chosen.id)}
            is_pinned={true}
          />
        }
      </div>
      if not chosen.explains.is_empty() {
        <p class="why">
          {say(:explains(locale.list(chosen.explains.map(id => chart.name_of(id)))))}
        </p>
      } else if not @is_pinned {
        <p class="why">{translate("It explains no others, and none has been open for longer.")}</p>
      }
      if @is_pinned and student.pin?.otherwise is some(otherwise) {
        <p class="why">{say(:otherwise(chart.name_of(otherwise)))}</p>
      }
      <AdviceEditor
        key={chosen.id}
        student_id={chosen.evidence.student_id}
        fault_id={chosen.id}
        advice={chosen.advice}
      />
    </div>
  </article>
}

view StudentMap(student: StudentPage, chart: Chart) {
  live open = student.open.map(fault => fault.id)
  live between = chart.between(@open)

  <figure>
    <FaultMap chart={chart} ids={@open + @between} chosen={student.correction} faint={@between}/>
    if not @between.is_empty() {
      <figcaption>
        {translate("A dashed fault isn't open in this student, but links two that are.")}
      </figcaption>
    }
  </figure>
}

view OpenFaults(student: StudentPage, chart: Chart) {
  live pause = double_taps.resolve_pause()

  <section class="wide">
    <h2>{translate("Open faults")}</h2>
    if student.open.is_empty() {
      <p class="empty">{translate("No fault is open, so there's no correction.")}</p>
    }
    <ul class="open-faults">
      for fault in student.open {
        <OpenFaultRow
          fault={fault}
          name={chart.name_of(fault.id)}
          causes={open_causes(student, chart, fault.id)}
          is_correction={fault.id == student.correction}
          is_pinned={fault.id == student.pin?.fault_id}
          pause={@pause}
        />
      }
    </ul>
  </section>
}
