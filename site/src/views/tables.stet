import extra/data_table { Query }

// The page's tables are short, and each is read or printed whole.
pub const every_row = Query { page_size: 10_000 }
