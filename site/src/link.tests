import ./rules/marks { parse }

const sun = Choice { star: :sun, number: 999_999 }

expect query_for(sun, parse("#..o"), parse("#..o")) == "?star=sun&shell=999999"
expect query_for(sun, parse("#o.o"), parse("#..o")) == "?star=sun&shell=999999&marks=souo"
