// A workspace for the rows of a sparse matrix, which lengthen during elimination.

pub module

import ./sparse_row

pub type Column = sparse_row.Column
pub type SparseRow = sparse_row.SparseRow
pub type InvalidRow = sparse_row.InvalidRow
