// The rows that say how near a bounty is to being paid, whether it's a feature's or a supernova's.
import ../rules/target { confidence }
import ../words

// How sure something is, and will be by dawn. Both are in tenths of a sigma.
pub data Signal { now: Int, by_dawn: Int }

// A bounty that's paid at 5 sigma. Its children say what it needs, and are drawn only if it won't
// be paid by dawn.
pub view SignalRow(
  title: Str,
  signal: Signal,
  pay: Int,
  shows_rise: Bool = false,
  children: view(),
) {
  live is_paid = signal.now >= 10 * confidence
  live is_due = not @is_paid and signal.by_dawn >= 10 * confidence

  <BountyRow is_paid={@is_paid}>
    <span class="feature">{title}</span>
    <span class="meter" aria-hidden="true">
      <i class="planned" style.width="{percent_sure(signal.by_dawn)}%"></i>
      <i style.width="{percent_sure(signal.now)}%"></i>
    </span>
    <span class="sigma">
      "{words.tenths(signal.now)}σ"
      if shows_rise { <em>" → {words.tenths(signal.by_dawn)}σ"</em> }
    </span>
    <Payout pay={pay} is_due={@is_due}>
      if @is_paid { "Paid" } else if @is_due { "By dawn" } else { children() }
    </Payout>
  </BountyRow>
}

fn percent_sure(sigma_tenths: Int) -> Int { min(sigma_tenths * 10 / confidence, 100) }

pub view BountyRow(is_paid: Bool, children: view(), ...li) {
  <li class.confirmed={is_paid} ...>children()</li>
}

// When a bounty will be paid, in its children's words, and then how much it is.
pub view Payout(pay: Int, is_due: Bool, children: view()) {
  <span class="when" class.soon={is_due}>children()</span>
  <span class="pay">{words.dollars(pay)}</span>
}
