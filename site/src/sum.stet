// Shows a sum of money, which is never broken across lines.
import ../../share/money { Zloty }

pub view Sum(of: Zloty) { <span class="sum">{money.text(of)}</span> }
