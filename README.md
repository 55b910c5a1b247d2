# Where Back Leads

An HTTP service on Postgres that builds the trail of screens behind a mobile deep link.
