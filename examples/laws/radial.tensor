# Radial return, with linear hardening.
input K, mu, H, sy, eps0
input de[3,3] symmetric, s0[3,3] symmetric
output s[3,3] symmetric, eps
trial[i,j] = s0[i,j] + K * de[k,k] * delta[i,j] + 2 * mu * (de[i,j] - de[k,k] * delta[i,j] / 3)
p = trial[k,k] / 3
dev[i,j] = trial[i,j] - p * delta[i,j]
q = sqrt(3/2 * dev[i,j] * dev[i,j])
dg = max(0, q - sy - H * eps0) / (3 * mu + H)
s[i,j] = p * delta[i,j] + (1 - 3 * mu * dg / max(q, sy)) * dev[i,j]
eps = eps0 + dg
