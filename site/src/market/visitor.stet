// The customer who's at the stall, and what they're saying.
import ../drawing/portrait { Portrait }
import ./customers { Customer }

pub view Visitor(customer: Customer, speech: Str, is_served: Bool) {
  <div class="visitor" aria-live="polite">
    <blockquote key="speech-{customer.name}">
      <p class="eyebrow">{customer.called}</p>
      <p class="speech">{speech}</p>
    </blockquote>
    <div class="figure" key={customer.name}>
      <Portrait customer={customer} is_pleased={is_served}/>
    </div>
  </div>
}
