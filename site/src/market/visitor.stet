// The customer who's at the stall, and what they're saying.
import ../drawing/portrait { Portrait }
import ./customers { Customer, back_again, cannot_come_back }

pub view Visitor(customer: Customer, is_back: Bool, has_declined: Bool, is_served: Bool) {
  request: Text = if is_back { back_again } else { customer.request() }

  <div class="visitor" aria-live="polite">
    <blockquote key="speech-{customer.name}">
      <p class="eyebrow">{customer.called}</p>
      if has_declined and not is_served {
        <p class="speech declining" data-request={request}><span>{cannot_come_back}</span></p>
      } else {
        <p class="speech">
          {if is_served { customer.farewell() } else { request }}
        </p>
      }
    </blockquote>
    <div class="figure" key={customer.name}>
      <Portrait customer={customer} is_pleased={is_served}/>
    </div>
  </div>
}
