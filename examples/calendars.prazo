# Sample calendars and courts. Check them against each court's own calendar before relying on them.

calendar weekend = saturday or sunday

calendar national_holidays =
  january 1 as "Confraternização Universal"
  or april 21 as "Tiradentes"
  or may 1 as "Dia do Trabalho"
  or september 7 as "Independência"
  or october 12 as "Nossa Senhora Aparecida"
  or november 2 as "Finados"
  or november 15 as "Proclamação da República"
  or november 20 since 2024-01-01 as "Consciência Negra"
  or december 25 as "Natal"

calendar carnaval = (easter - 48 or easter - 47) as "Carnaval"
calendar semana_santa = (easter - 3 or easter - 2) as "Semana Santa"

# Days when a court opens late or closes early, or its system is down (CPC art. 224 §1).
court calendar short_hours

calendar business = every day except closed
calendar full_business = business except short_hours

court brasil {
  closed: weekend or national_holidays or carnaval or semana_santa
  closed: december 20 to january 6 as "Recesso forense"
  suspended: december 20 to january 20 as "CPC art. 220"
  short_hours: easter - 46 as "Quarta-feira de Cinzas"
}

court tjsp under brasil {
  closed: july 9 as "Revolução Constitucionalista" or easter + 60 as "Corpus Christi"
}

court sao_paulo under tjsp { closed: january 25 as "Aniversário de São Paulo" }
court santos under tjsp { closed: january 26 as "Aniversário de Santos" }

court tjrj under brasil {
  closed: january 20 as "São Sebastião" or april 23 as "São Jorge"
}
