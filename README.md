# reorder
Re-sorts records from one multi-field order to another, reusing the groups and runs that the old
order left behind.
