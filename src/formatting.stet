// The ways of writing an amount that the comparison and the morning list share.

pub fn grams(amount: Int) -> Text { "{amount.with_commas()} g" }

pub fn long_interval(hours: Int) -> Text { "{hours}h interval" }
