// The words for a tip. They differ by where they stand, so one list can't serve for all.

// In a column's name it's a noun, since a column called Tipped may only say whether she was.
pub const in_column_names: [Str] = ["tip", "tips", "gratuity", "gratuities"]

// Beside a price it may be a verb, as in "65 tipped 10". Each word comes before any that it
// contains, since they're taken out of a word such as "tipped:10" in this order.
pub const in_notes: [Str] = ["tipped", "tips", "tip", "gratuity"]

// Only these label her own total of a day's tips. Any other word may name a client or a service.
pub const in_day_totals: [Str] = ["tip", "tips"]
