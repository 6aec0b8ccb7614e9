# routes

Chooses the chain of converters between record formats that does the least damage to a particular record.
