// What each line of each branch was worth when the last period handed it over.
pub const file = "carried.csv"
pub const columns: [Str] = ["branch", "line", "currency", "value"]
