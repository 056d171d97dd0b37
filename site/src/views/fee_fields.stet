// The two numbers that make a card fee.
import ../rules/fee { Fee }

pub type Hundredths = Decimal(2)
pub type Percent = Hundredths where 0 <= it <= 20, "Enter a percentage from 0 to 20, such as 2.6."
pub type Fixed = Hundredths where 0 <= it <= 5, "Enter an amount from 0 to 5, such as 0.15."

// A field that's left blank is zero.
pub fn fee_from(percent: Percent?, fixed: Fixed?) -> Fee {
  Fee { rate: percent?.units else 0, fixed: fixed?.units else 0 }
}

pub view FeeFields(edit percent: Percent?, edit fixed: Fixed?) {
  <div class="pair">
    <label>
      "Card fee in percent"
      <input inputmode="decimal" placeholder="e.g. 2.6" value={edit @percent}/>
    </label>
    <label>
      "Plus, on each payment"
      <input inputmode="decimal" placeholder="e.g. 0.15" value={edit @fixed}/>
    </label>
  </div>
}
