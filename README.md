# Digit Separator Detective

A Stet package that rewrites numbers from one regional notation to another. It works out from a whole batch whether commas and periods mark groups or decimals.
