// 238 formulas, 6 copied regions, 3 exceptions

column year @ A
column salary @ B
column opening @ C
column contribution @ D
column interest @ E
column closing @ F

data A1:A4 = "Pension projection", "Salary growth", "Contribution rate", "Investment return"
data A6:F6 = "Year", "Salary", "Opening", "Contribution", "Interest", "Closing"
data A48:A49 = "Total paid in", "Yearly pension"

salary_growth @ B2 = 0.03
contribution_rate @ B3 = 0.08
investment_return @ B4 = 0.05
year[7] = 2027
salary[7] = 42000
opening[7] = 0

loop year: row 8 to 46
  year[row] = year[row - 1] + 1  // running value
end

loop salary: row 8 to 46
  salary[row] = round(salary[row - 1] * (1 + salary_growth), 2)  // running value
    except salary[19] = 61000  // B19: typed in; the loop would give 59881.95
end

loop contribution: row 7 to 46
  contribution[row] = round(salary[row] * contribution_rate, 2)
    except contribution[25] = round(salary[25] * investment_return, 2)  // D25: another formula, giving 3641.86; the loop would give 5826.98
end

loop opening_and_interest_and_closing: row 7 to 46
  opening[row] = closing[row - 1] for 8 to 46
  interest[row] = round(opening[row] * investment_return, 2)
  closing[row] = opening[row] + contribution[row] + interest[row]  // running value
    except closing[33] = opening[33] + contribution[33] + interest[33] - 15000  // F33: another formula, giving 238145.51; the loop would give 253145.51
end

total_paid_in @ B48 = sum(contribution[7]:contribution[46])
yearly_pension @ B49 = round(closing[46] / 20, 2)
