// A payment as the report shows it, split among jurisdictions and taxed.
import json { Json }
import time { Date }
import ./dates { Period }
import ./inputs { Payment }
import ./money { Amount }
import ./withholding { Charge, PayKind }

pub data RevisedPayment {
  id: Text,
  kind: PayKind,
  paid_on: Date,
  earned: Period,
  gross: Amount,
  shares: List<TaxedShare>,  // the home's, and then one for each host that taxes a workday
}

pub data TaxedShare { jurisdiction: Text, workdays: Size, amount: Amount, charge: Charge }

pub RevisedPayment is Json

internal spec fn RevisedPayment.repeats(self, payment: Payment) -> Bool {
  @id == payment.id
    and @kind == payment.kind
    and @paid_on == payment.paid_on
    and @earned == payment.earned
    and @gross == payment.gross
}
