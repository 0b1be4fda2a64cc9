// Writes each notice as a page of its own.
import markup
import time
import ./consent { Permission }
import ./inventory { HomeId, SectionId }
import ./network { Route }
import ./printed { Recipient }
import ./program { Program }
import ./schedule { Delivery, Plan }
import ./supply { brings_lead, may_get_lead }
import ./wording { bullets, long_date, permission_text, shutoff_times, supply_statement, work_days }

fn own_paragraph(text: Str) -> Html {
  if text.is_empty() { "" } else { "<p>{text}</p>" }
}

// A form that goes out late mustn't ask to be returned on a day that has passed.
fn return_deadline(program: Program, plan: Plan, sent: time.Date) -> Text {
  if plan.job.first_day.plus_days(-program.rules.consent_return_days) is some(due) and due > sent {
    return "by {long_date(due)}"
  }

  "as soon as you can"
}

fn consent_form(program: Program, plan: Plan, form: Set<Permission>, sent: time.Date) -> Html {
  requests = form.map(permission => permission_text(program.records(), permission))
  """
    <h1>We need your permission to work on a water pipe</h1>
    <p>As part of replacing lead water pipes, we plan to work {work_days(plan.job)}.
    Our records list you as an owner, so we ask your permission to:</p>
    {bullets(requests)}
    {own_paragraph(program.rules.consent_wording)}
    <p>This one form covers all that we need from you for this job. Please sign it and return it
    <strong>{return_deadline(program, plan, sent)}</strong> to {program.rules.address}.</p>
    <div class="answer">
    <p><span class="box"></span> I give permission for the work listed above.</p>
    <p><span class="box"></span> I do not give permission.</p>
    <p class="blank">Signature and date</p>
    <p class="blank">Printed name and phone number</p>
    </div>
    """
}

fn shutoff_notice(program: Program, plan: Plan, home: HomeId) -> Html {
  feeds = program.records().homes[home].fed_by
  reason = if feeds.any(section => plan.replaced.has(section)) {
    "We plan to replace a pipe that runs to your home."
  } else if plan.below_new_pipe.has(home) {
    "We plan to replace a pipe that your water comes through, though not the last length into your home."
  } else {
    "Your own pipe is not being replaced in this job, but your water comes through a pipe that we have to cut."
  }

  """
    <h1>Your water will be shut off</h1>
    <p class="callout">Expect to be without water {shutoff_times(plan.job)}.</p>
    <p>{reason}</p>
    <p>Before we start, set aside water for drinking, cooking and washing. Keep your taps closed while
    we work. When the water is back, run the cold taps for 30 minutes before you use it. If anyone in
    your home needs water for medical equipment, please call us now.</p>
    {own_paragraph(program.rules.shutoff_wording)}
    <h2>Your water supply</h2>
    {supply_statement(program, plan, home)}
    """
}

fn rental_line(program: Program, home: HomeId) -> Text {
  spec records = program.records()
  claim result
    == records.homes[home].address.line()
      + if may_get_lead(records, home) { " (its supply may contain lead)" } else { "" }

  address = program.records().homes[home].address.line()
  if program.survey.is_lead_free(home) {
    address
  } else {
    "{address} (its supply may contain lead)"
  }
}

fn landlord_notice(program: Program, plan: Plan, homes: [HomeId]) -> Html {
  addresses = homes.map(home => rental_line(program, home))
  """
    <h1>Water will be shut off at a property that you own</h1>
    <p class="callout">Expect these homes to be without water {shutoff_times(plan.job)}.</p>
    {bullets(addresses)}
    <p>We are writing to each of these homes too. Please tell anyone who moves in before the work, and
    run the cold taps in any empty home for 30 minutes before its water is used again.</p>
    """
}

fn neighbor_notice(plan: Plan) -> Html {
  """
    <h1>Water pipe work near your home</h1>
    <p>As part of replacing lead water pipes, we plan to work near your home {work_days(plan.job)}.
    There may be noise, and parking and sidewalks may be blocked.</p>
    <p>Our records show that your water does not come through the pipes in this job. If you do lose
    water, or it looks discolored, please call us, as your home may share one of them.</p>
    """
}

fn follow_up_advice(program: Program, plan: Plan, home: HomeId) -> Html {
  progress = if plan.job.status == :planned {
    "Work on the pipes that supply your home was scheduled {work_days(plan.job)}. This letter was prepared before it was finished."
  } else {
    "We finished work on the pipes that supply your home on {long_date(plan.job.last_day)}."
  }

  var steps: List<Text> = [
    "Take the screens off your faucets, and run the cold taps for 30 minutes. Rinse the screens before you put them back.",
    "Use only cold water for drinking, cooking and baby formula. Boiling water does not remove lead.",
  ]
  if program.rules.filter_months > 0 {
    months = program.rules.filter_months.with_noun("month", "months")
    steps.push("For at least {months}, use a filter that is certified to remove lead.")
  }

  """
    <h1>What to do after the work on your water pipes</h1>
    <p>{progress} Such work can shake lead loose for a time, so please take these steps:</p>
    {bullets(steps)}
    {own_paragraph(program.rules.follow_up_wording)}
    <h2>Your water supply</h2>
    {supply_statement(program, plan, home)}
    """
}

fn address_block(to: Recipient) -> Html {
  "<address>{to.name}<br>{to.address}<br>{to.city}</address>"
}

fn replacement_note(delivery: Delivery) -> Html {
  date = delivery.replaces else return ""
  "<p><strong>This replaces our {delivery.notice.title()} dated {long_date(date)}.</strong></p>"
}

fn letter(program: Program, plan: Plan, delivery: Delivery, body: Html) -> Html {
  to = delivery.notice.recipient(program.records())
  """
    <section class="letter">
    <header><strong>{program.rules.program}</strong><br>{program.rules.address}</header>
    <p class="date">{long_date(delivery.timing.date)}<br>Job {plan.job.name}</p>
    {address_block(to)}
    {replacement_note(delivery)}{body}
    <footer>Questions? Call {program.rules.phone}, and mention job {plan.job.name}.</footer>
    </section>
    """
}

// Hangers are read at the door, so they say only what can't wait.
fn hanger(program: Program, plan: Plan, delivery: Delivery, home: HomeId) -> Html {
  """
    <section class="hanger">
    <div class="hole"></div>
    <address>{program.records().homes[home].address.line()}</address>
    {replacement_note(delivery)}<h1>Your water will be shut off</h1>
    <p class="callout">Expect to be without water {shutoff_times(plan.job)}.</p>
    <p>Set aside water before we start. When it is back, run the cold taps for 30 minutes before you use it.</p>
    <footer><strong>{program.rules.program}</strong><br>{program.rules.phone}<br>Job {plan.job.name}, {long_date(delivery.timing.date)}</footer>
    </section>
    """
}

pub fn render(program: Program, plan: Plan, delivery: Delivery) -> Html {
  spec records = program.records()

  // Only a letter to a home says "lead-free", and only if no pipe that may have lead feeds it.
  claim before wording.lead_free_statement {
    delivery.notice is :shutoff(home) | :follow_up(home)
      and every route: Route { not brings_lead(records, route, home) }
  }

  // That home is the one in the letter's address, as `Notice.recipient` claims.
  claim before address_block(to) { to == delivery.notice.recipient(records) }
  claim address_block.calls.size == Int(delivery.notice is not :hanger(_))

  // Each notice that the rules promise gets its own kind of page, about its own home or requests.
  claim if delivery.notice is :hanger(door) { hanger(home: door) called }
  claim if delivery.notice is :consent(_, requests) { consent_form(form: requests) called }
  claim if delivery.notice is :shutoff(cut_off) { shutoff_notice(home: cut_off) called }
  claim if delivery.notice is :follow_up(advised) { follow_up_advice(home: advised) called }
  claim if delivery.notice is :landlord(_, rentals) {
    every rental in rentals { rental_line(home: rental) called }
  }

  body = match delivery.notice {
    :hanger(home) => return hanger(program, plan, delivery, home)
    :consent(_, form) => consent_form(program, plan, form, delivery.timing.date)
    :shutoff(home) => shutoff_notice(program, plan, home)
    :landlord(_, homes) => landlord_notice(program, plan, homes)
    :neighbor(_) => neighbor_notice(plan)
    :follow_up(home) => follow_up_advice(program, plan, home)
  }

  letter(program, plan, delivery, body)
}
